// The tables that the command prints. Times are exact, in milliseconds, and percentages are
// rounded.
import unicode
import ./delays { Summary }
import ./results { Event, Results }
import ./workload { Workload }

// A line about the host, and two tables with a row for each guest.
pub fn summary(workload: Workload, results: [Results]) -> Text {
  capacity = workload.cores * workload.duration
  busy = results.sum(guest => guest.running())
  host = "{workload.cores.with_noun("core", "cores")} for {milliseconds(workload.duration)} ms"
  heading = "{host}, {percent(busy, capacity)} busy. Times are in ms."
  "{heading}\n\n{times(workload, results)}\n{spinning(workload, results)}"
}

fn times(workload: Workload, results: [Results]) -> Text {
  var rows: List<List<Text>> = [
    ["guest", "weight", "vcpus", "share", "charged", "running", "stolen", "halted", "rounds"],
  ]
  for number, guest in workload.guests {
    result = results[number]
    rows.push([
      guest.name,
      "{guest.weight}",
      "{guest.vcpus}",
      percent(result.running(), workload.cores * workload.duration),
      milliseconds(result.charged),
      milliseconds(result.running()),
      milliseconds(result.sheets.sum(sheet => sheet.waiting)),
      milliseconds(result.sheets.sum(sheet => sheet.halted)),
      "{result.rounds}",
    ])
  }

  tabulate(rows)
}

fn spinning(workload: Workload, results: [Results]) -> Text {
  var rows: List<List<Text>> = [
    ["guest", "spun", "wasted", "stalled", "exits", "donations", "hits"],
  ]
  for number, guest in workload.guests {
    result = results[number]
    rows.push([
      guest.name,
      milliseconds(result.spun.sum()),
      percent(result.spun.sum(), result.running()),
      milliseconds(result.stalled),
      "{result.guesses.exits}",
      "{result.guesses.donations}",
      "{result.guesses.hits}",
    ])
  }

  tabulate(rows)
}

// How long each guest's processors waited for a core after they woke.
pub fn wakes(workload: Workload, results: [Results]) -> Text {
  var rows: List<List<Text>> = [
    ["guest", "wakes", "mean", "p99", "longest", "boosts", "interrupted"],
  ]
  for number, guest in workload.guests {
    result = results[number]
    delays: List<Text> = match result.delays {
      some(Summary { wakes: count, mean, p99, longest }) => [
        "{count}",
        milliseconds(mean),
        milliseconds(p99),
        milliseconds(longest),
      ]
      none => ["0", "-", "-", "-"]
    }

    rows.push([guest.name] + delays + ["{result.boosts}", "{result.interruptions}"])
  }

  tabulate(rows)
}

// How each guest's waste and work change when turns are donated.
pub fn comparison(workload: Workload, plain: [Results], donated: [Results]) -> Text {
  var rows: List<List<Text>> = [
    ["guest", "spun without", "spun with", "rounds without", "rounds with", "change"],
  ]
  for number, guest in workload.guests {
    gain = donated[number].rounds - plain[number].rounds
    sign = if gain == 0 or plain[number].rounds == 0 { "" } else if gain > 0 { "+" } else { "-" }
    rows.push([
      guest.name,
      milliseconds(plain[number].spun.sum()),
      milliseconds(donated[number].spun.sum()),
      "{plain[number].rounds}",
      "{donated[number].rounds}",
      "{sign}{percent(gain.abs(), plain[number].rounds)}",
    ])
  }

  "Without and with donated turns:\n\n{tabulate(rows)}"
}

// A row for each virtual processor.
pub fn processors(workload: Workload, results: [Results]) -> Text {
  var rows: List<List<Text>> = [
    ["guest", "vcpu", "running", "stolen", "halted", "lifetime", "spun"],
  ]
  for number, guest in workload.guests {
    for vcpu, sheet in results[number].sheets {
      spent = [sheet.running, sheet.waiting, sheet.halted, sheet.age, results[number].spun[vcpu]]
      rows.push([guest.name, "{vcpu}"] + spent.map(time => milliseconds(time)))
    }
  }

  tabulate(rows)
}

pub fn trace_line(workload: Workload, event: Event) -> Text {
  name = workload.guests[event.guest].name[..]
  change = match event.change {
    :starts => "starts"
    :resumes => "resumes"
    :is_boosted => "is boosted"
    :is_preempted => "is preempted"
    :is_interrupted => "is interrupted"
    :halts => "halts"
    :donates(sibling, true) => "donates to {name}/{sibling}: hit"
    :donates(sibling, false) => "donates to {name}/{sibling}: miss"
  }

  "{milliseconds(event.time)} core {event.core} {name}/{event.vcpu} {change}\n"
}

// The first column has names, and the others have numbers.
fn tabulate(rows: [List<Text>]) -> Text {
  alignments: List<unicode.Align> = List.filled_by(rows[0].size, column => {
    if column == 0 { :left } else { :right }
  })

  unicode.format_table(rows, alignments)
}

fn milliseconds(microseconds: Size) -> Text {
  "{microseconds / 1000}.{(microseconds % 1000).zero_pad(3)}"
}

fn percent(part: Size, whole: Size) -> Text {
  if whole == 0 { return "-" }
  tenths = Int((i128(part) * 1000 + whole / 2) / whole)
  "{tenths / 10}.{tenths % 10}%"
}

expect milliseconds(7) == "0.007" and milliseconds(12_340) == "12.340"

expect percent(0, 0) == "-"

expect percent(0, 3) == "0.0%"
  and percent(2, 3) == "66.7%"
  and percent(1 << 55, 1 << 55) == "100.0%"
