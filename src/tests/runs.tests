// Helpers for running a workload, which the tests on several subjects share.
import ../parser
import ../results { Change, Event, Results }
import ../simulation { simulate, simulate_with }
import ../workload { Workload }

pub const office: [u8] = embed "../../examples/office.txt"

pub fn run(text: Str, donates: Bool = true) -> List<Results> {
  simulate(parser.parse(text), donates)
}

pub fn events_of(workload: Workload, donates: Bool = true) -> List<Event> {
  var events = List<Event>()
  _ = simulate_with(workload, donates, event => events.push(event))
  events
}

// Each processor's running, waiting and halted times.
pub fn times_of(result: Results) -> List<(Int, Int, Int)> {
  result.sheets.map(sheet => (Int(sheet.running), Int(sheet.waiting), Int(sheet.halted)))
}

// How many more cores the event's guest is on.
pub table cores_gained(change: Change) -> Int {
  :starts or :resumes or :is_boosted         => 1
  :is_preempted or :is_interrupted or :halts => -1
  :donates(_, _)                             => 0
}
