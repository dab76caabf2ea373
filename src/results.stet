// What a simulation finds.
import ./tenant
import ./timesheet { Timesheet }

// How one guest fared.
pub data Results {
  sheets: List<Timesheet>,  // one for each processor
  spun: List<Size>,         // The part of each processor's running time that it spent spinning.
  stalled: Int,             // The part of that spinning in which the lock's holder was paused.
  charged: Int,
  rounds: Int,
  guesses: Guesses,
}

pub data Guesses {
  exits: Int = 0,      // How often the host heard that a processor had spun for a whole window.
  donations: Int = 0,  // How many of those turns it gave to a sibling.
  hits: Int = 0,       // How many of those siblings held the lock.
}

pub fn Results.running(self) -> Int { @sheets.sum(sheet => sheet.running) }

// Every guest's times add up, and it was charged for what it ran.
pub spec fn are_settled(guests: [Results], duration: Int) -> Bool {
  every guest in guests { tenant.is_settled(guest.sheets, guest.charged, duration) }
}

// A change in what a core is running.
pub data Event { time: Size, core: Size, guest: Size, vcpu: Size, change: Change }

pub type Change = starts | is_preempted | halts | donates(sibling: Size, is_hit: Bool)
