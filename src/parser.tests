const header = "cores 2\nduration 1s\n"

fn problem(input: [u8]) -> Text {
  _ = parse(input) catch e { return "{e.line else 0}: {e.message}" }
  "accepted"
}

test "it reads every part of the format" {
  text = """
    # The whole office.
    cores 2
    duration 3s  # Not long.
    slice 5ms
    spin-window 9us
    grace 1ms
    seed 7

    guest Åre weight 300 vcpus 4 quantum 250us boost 2ms
      tasks 2: compute 1ms..3ms,syscall 5us , sleep 1s
    guest idle
    """
  steps: List<Step> = [
    Step { action: :compute, shortest: 1000, longest: 3000 },
    Step { action: :syscall, shortest: 5, longest: 5 },
    Step { action: :sleep, shortest: 1_000_000, longest: 1_000_000 },
  ]
  programs: List<Program> = [Program { tasks: 2, steps }]
  guests: List<Guest> = [
    Guest { name: "Åre", vcpus: 4, weight: 300, quantum: 250, boost: 2000, programs },
    Guest { name: "idle", vcpus: 1, weight: 100, quantum: 4000 },
  ]
  expect parse(text) == Workload {
    cores: 2,
    duration: 3_000_000,
    slice: 5000,
    spin_window: 9,
    grace: 1000,
    seed: 7,
    guests,
  }
}

test "a lock's name belongs to its guest" {
  guests = parse("""
    {header}
    guest a
      tasks 1: lock x 1us, lock y 1us
      tasks 1: lock x 1us
    guest b
      tasks 1: lock y 1us
    """).guests
  expect guests[0].locks == 2 and guests[1].locks == 1
  programs = guests.flat_map(guest => guest.programs)
  expect programs.flat_map(program => program.steps).map(step => step.action)
    == [:lock(0), :lock(1), :lock(0), :lock(0)]
}

test "a file from Windows reads the same" {
  expect parse("\u{feff}cores 2\r\nduration 1s\r\nguest a\r\ntasks 1: sleep 1s\r\n")
    == parse("{header}guest a\ntasks 1: sleep 1s")
}

test "a workload needs cores, a duration and a guest" {
  expect problem("") == "0: the workload has no cores line"
  expect problem("cores 1\nguest a") == "0: the workload has no duration line"
  expect problem(header) == "0: the workload has no guests"
}

test "a mistake is reported with its line" {
  (lines, message) = each(
    ("cores 3", "3: cores is given twice"),
    ("cores", "3: expected a guest, its tasks, or a setting and its value"),
    (
      "core 3",
      "3: expected cores, duration, slice, spin-window, grace, seed, guest or tasks, but found 'core'",
    ),
    ("seed -1", "3: expected a 64-bit seed, but found '-1'"),
    ("grace 1ms\ngrace 1ms", "4: grace is given twice"),
    (
      "grace 0us",
      "3: expected a whole number of us, ms or s, from 1us to 1000000s, but found '0us'",
    ),
    ("guest", "3: a guest needs a name"),
    ("guest a\u{1b}", "3: a guest's name can't have control characters"),
    ("guest a\nguest a", "4: there's already a guest called a"),
    ("guest a vcpus 1 vcpus 2", "3: vcpus is given twice"),
    (
      "guest a vcpus",
      "3: expected vcpus, weight, quantum or boost, and its value, but found 'vcpus'",
    ),
    ("guest a boost 1ms boost 1ms", "3: boost is given twice"),
    ("tasks 1: sleep 1s", "3: tasks need a guest above them"),
    ("guest a\ntasks 1", "4: expected tasks COUNT: STEP, ..., but found 'tasks 1'"),
    (
      "guest a\ntasks 1:",
      "4: expected compute TIME, syscall TIME, lock NAME TIME or sleep TIME, but found ''",
    ),
    (
      "guest a\ntasks 1: sleep 2s..1s",
      "4: expected a range with its shorter time first, but found '2s..1s'",
    ),
  )
  expect problem("{header}{lines}") == message
}

test "a boost can't be longer than the slice, wherever that's set" {
  too_long = "a boost can't be longer than the slice"
  expect problem("{header}guest a boost 10ms") == "accepted"
  expect problem("{header}guest a boost 10001us") == "3: {too_long}"
  expect problem("{header}guest a boost 20ms\nslice 20ms") == "accepted"
  expect problem("{header}slice 5ms\nguest a boost 6ms") == "4: {too_long}"
  expect problem("{header}guest a boost 5ms\nguest b boost 6ms\nslice 5ms") == "4: {too_long}"
}

test "a grace can't be longer than the slice, wherever that's set" {
  too_long = "a grace can't be longer than the slice"
  expect problem("{header}grace 10ms\nguest a") == "accepted"
  expect problem("{header}grace 10001us\nguest a") == "3: {too_long}"
  expect problem("{header}grace 20ms\nguest a\nslice 20ms") == "accepted"
  expect problem("{header}slice 5ms\nguest a\ngrace 6ms") == "5: {too_long}"
  expect problem("{header}grace 6ms\nguest a boost 6ms\nslice 5ms") == "3: {too_long}"
}

expect problem([0xff]) == "1: this isn't UTF-8"

test "numbers are held to their ranges" {
  expect parse_count("1") == 1 and parse_count("65536") == 65_536
  expect parse_span("1us") == 1 and parse_span("1000000s") == 1_000_000_000_000
  for word in ["0", "65537", "-1", "+1", "", "99999999999999999999"] {
    expect parse_count(word) fails Mistake { .. }
  }

  for word in ["0us", "1000001s", "5", "ms", "1.5ms", "-1s", "9223372036854775807s"] {
    expect parse_span(word) fails Mistake { .. }
  }
}

table Mark | text: Str {
  hash     | "#"
  digit    | "1"
  dot      | "."
  accent   | "é"
}

table Gap | text: Str {
  space   | " "
  tab     | "\t"
}

fn spell(marks: [Mark]) -> Text { marks.map(mark => mark.text).join("") }

test "a name is read whole, with the rest of its line, and any comment is left out" (
  guest: List<Mark>,
  locks: [[Mark; 2]; 2],
  gap: Gap,
  remark: List<u8>,
) {
  (name, first, second) = ("g{spell(guest)}", "x{spell(locks[0])}", "x{spell(locks[1])}")
  comment = concat(["#", remark.filter(byte => byte != '\n'), "\n"])
  workload = parse(concat([
    comment,
    "{header}guest {name} vcpus 2 weight 300{gap.text}",
    comment,
    "tasks 3: lock {first} 1us, lock {second} 2us{gap.text}",
    comment,
  ]))

  locks_named = if first == second { 1 } else { 2 }
  steps: List<Step> = [
    Step { action: :lock(0), shortest: 1, longest: 1 },
    Step { action: :lock(locks_named - 1), shortest: 2, longest: 2 },
  ]
  programs: List<Program> = [Program { tasks: 3, steps }]
  expect workload.guests == [Guest { name, vcpus: 2, weight: 300, programs, locks: locks_named }]
}

test "a # that doesn't follow a space or a tab never hides a mistake" {
  text = "{header}guest a vcpus 2 boost 1ms\ntasks 2: compute 1ms..2ms,lock x 1us\r\n"
  at = each(1..text.size)
  if text[at - 1] is not (' ' | '\n') {
    expect problem("{text[..at]}# oops 1 2 3{text[at..]}") != "accepted"
  }
}
