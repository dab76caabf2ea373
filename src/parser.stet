// Reads a workload file. README.md describes the format.
must only panic explicitly

import ./units { Count, Span }
import ./workload { Action, Guest, Program, Step, Workload }

// The line is none if the file as a whole lacks something.
pub data Error { line: Int?, message: Text }

// What's wrong with the line that's being read.
type Mistake { message: Text }

// What the lines so far have said.
type Draft {
  workload: Workload = Workload { cores: 1, duration: 1, guests: [] },
  settings: Set<Text> = Set(),
  guest_names: Set<Text> = Set(),
  lock_numbers: Map<Text, Size> = Map(),  // The last guest's.
  parts_of_slice: List<PartOfSlice> = [],
}

// A time that can't be longer than the slice, which may be set on a later line.
type PartOfSlice { line: Int, name: Text, length: Size }

pub fn parse(input: [u8]) -> Workload {
  var draft = Draft {}, number = 0
  without_byte_order_mark = input.strip_prefix("\u{feff}") else input
  for line in without_byte_order_mark.split('\n') {
    number += 1
    draft.add_line(line, number) catch mistake {
      fail Error { line: number, message: mistake.message }
    }
  }

  for PartOfSlice { line, name, length } in draft.parts_of_slice {
    if length > draft.workload.slice {
      fail Error { line, message: "a {name} can't be longer than the slice" }
    }
  }

  for required in ["cores", "duration"] {
    if not draft.settings.has(required) {
      fail Error { line: none, message: "the workload has no {required} line" }
    }
  }

  if draft.workload.guests.is_empty() {
    fail Error { line: none, message: "the workload has no guests" }
  }

  draft.workload
}

fn Draft.add_line(edit self, line: [u8], number: Int) {
  text = without_comment(line).utf8() else fail Mistake { message: "this isn't UTF-8" }
  words = text.words().list()
  match words {
    [] => {}
    ["guest", ..] => @add_guest(words[1..], number)
    ["tasks", ..] => @add_program(text)
    [name, value] => @set(name, value, number)
    else => fail Mistake { message: "expected a guest, its tasks, or a setting and its value" }
  }
}

// A comment starts with a # that's first on its line, or just after a space or a tab.
fn without_comment(line: [u8]) -> [u8] {
  for at, byte in line {
    if byte == '#' and (at == 0 or line[at - 1] is ' ' | '\t') { return line[..at] }
  }

  line
}

fn Draft.set(edit self, name: Str, value: Str, line: Int) {
  match name {
    "cores" => @workload.cores = parse_count(value)
    "duration" => @workload.duration = parse_span(value)
    "slice" => @workload.slice = parse_span(value)
    "spin-window" => @workload.spin_window = parse_span(value)
    "grace" => {
      @workload.grace = parse_span(value)
      @parts_of_slice.push(PartOfSlice { line, name, length: @workload.grace })
    }
    "seed" => @workload.seed = value.to_u64() else fail expected("a 64-bit seed", value)
    else => fail expected("cores, duration, slice, spin-window, grace, seed, guest or tasks", name)
  }

  note_setting(edit @settings, name)
}

// Reads the words after "guest", such as: ashford vcpus 4 weight 200
fn Draft.add_guest(edit self, words: [Str], line: Int) {
  name = words.first() else fail Mistake { message: "a guest needs a name" }
  if name.char_list().any(c => c.is_unsafe_to_print()) {
    fail Mistake { message: "a guest's name can't have control characters" }
  }

  if @guest_names.has(name) {
    fail Mistake { message: "there's already a guest called {name}" }
  }

  @guest_names.add(name)

  var guest = Guest { name }, settings = Set<Text>()
  for pair in words[1..].chunks(2) {
    match pair {
      ["vcpus", value] => guest.vcpus = parse_count(value)
      ["weight", value] => guest.weight = parse_count(value)
      ["quantum", value] => guest.quantum = parse_span(value)
      ["boost", value] => guest.boost = parse_span(value)
      else => fail expected("vcpus, weight, quantum or boost, and its value", pair.join(" "))
    }

    if pair.first() is some(setting) { note_setting(edit settings, setting) }
  }

  if guest.boost is some(boost) {
    @parts_of_slice.push(PartOfSlice { line, name: "boost", length: boost })
  }

  @workload.guests.push(guest)
  @lock_numbers.clear()
}

// Reads a line such as: tasks 4: compute 2ms, sleep 1ms..3ms
fn Draft.add_program(edit self, line: Str) {
  edit guest = @workload.guests.last()
    else fail Mistake { message: "tasks need a guest above them" }
  (head, some(body)) = line.cut(':') else fail expected("tasks COUNT: STEP, ...", line.trim())
  [_, count] = head.words().list() else fail expected("tasks COUNT: STEP, ...", line.trim())
  tasks = parse_count(count)

  var steps = List<Step>()
  for step in body.split(',') { steps.push(parse_step(step, edit @lock_numbers)) }
  guest.locks = @lock_numbers.size
  guest.programs.push(Program { tasks, steps })
}

fn parse_step(text: Str, edit lock_numbers: Map<Text, Size>) -> Step {
  match text.words().list() {
    ["compute", length] => timed_step(:compute, length)
    ["syscall", length] => timed_step(:syscall, length)
    ["lock", name, length] => {
      unused_number = lock_numbers.size
      timed_step(:lock(lock_numbers.get_or_insert(name, unused_number)), length)
    }
    ["sleep", length] => timed_step(:sleep, length)
    else => fail expected("compute TIME, syscall TIME, lock NAME TIME or sleep TIME", text.trim())
  }
}

// The length is one time, or a range such as 1ms..3ms.
fn timed_step(action: Action, length: Str) -> Step {
  (low, high) = length.cut_text("..")
  shortest = parse_span(low)
  longest = parse_span(high else low)
  if shortest > longest { fail expected("a range with its shorter time first", length) }
  Step { action, shortest, longest }
}

fn parse_count(word: Str) -> Count {
  if word.parse_digits(10) is some(number) and Count.of(number) is some(count) { return count }
  fail expected("a number from 1 to {units.max_count}", word)
}

fn parse_span(word: Str) -> Span {
  for (suffix, microseconds) in [("us", 1), ("ms", 1000), ("s", 1_000_000)] {
    digits = word.strip_suffix(suffix) else continue
    number = digits.parse_digits(10) else continue
    if number.checked_mul(microseconds) is some(total) and Span.of(total) is some(span) {
      return span
    }
  }

  fail expected("a whole number of us, ms or s, from 1us to {units.max_seconds}s", word)
}

fn note_setting(edit settings: Set<Text>, name: Str) {
  if settings.has(name) { fail Mistake { message: "{name} is given twice" } }
  settings.add(name)
}

fn expected(wanted: Str, found: Str) -> Mistake {
  Mistake { message: "expected {wanted}, but found '{found}'" }
}
