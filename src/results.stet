// What a simulation finds.
import ./delays
import ./tenant
import ./timesheet { Timesheet }
import ./workload { Workload }

// How one guest fared.
pub data Results {
  sheets: List<Timesheet>,  // one for each processor
  spun: List<Size>,         // The part of each processor's running time that it spent spinning.
  stalled: Int,             // The part of that spinning in which the lock's holder was paused.
  charged: Int,
  rounds: Int,
  guesses: Guesses,
  delays: delays.Summary? = none,  // It's none if no wake was measured.
  boosts: Int = 0,
  interruptions: Int = 0,
}

pub data Guesses {
  exits: Int = 0,      // How often the host heard that a processor had spun for a whole window.
  donations: Int = 0,  // How many of those turns it gave to a sibling.
  hits: Int = 0,       // How many of those siblings held the lock.
}

pub fn Results.running(self) -> Int { @sheets.sum(sheet => sheet.running) }

// Each of a guest's processors has times that add up, and the guest was charged for what they ran.
pub spec fn Results.is_settled(self, vcpus: Int, duration: Int) -> Bool {
  @sheets.size == vcpus and @spun.size == vcpus and tenant.is_settled(@sheets, @charged, duration)
}

// That's so for every guest of the workload.
pub spec fn are_settled(results: [Results], workload: Workload) -> Bool {
  results.size == workload.guests.size and every number, guest in workload.guests {
    results[number].is_settled(guest.vcpus, workload.duration)
  }
}

// No guest has had less time than a lighter twin. In settled results, what's charged is what ran.
pub spec fn follow_weights(results: [Results], workload: Workload) -> Bool {
  every heavy in 0..results.size, light in 0..results.size {
    if workload.always_favors(heavy, light) { results[heavy].charged >= results[light].charged }
  }
}

// A change in what a core is running.
pub data Event { time: Size, core: Size, guest: Size, vcpu: Size, change: Change }

pub type Change =
  | starts
  | resumes
  | is_boosted
  | is_preempted
  | is_interrupted
  | halts
  | donates(sibling: Size, is_hit: Bool)
