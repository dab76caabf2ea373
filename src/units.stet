// The numbers that a workload can give. Their ranges keep every total exact in 64 bits, up to the
// time of all of a guest's processors over the whole run.

pub const max_count = 65_536
pub const max_seconds = 1_000_000

// A number of cores, processors or tasks, or a weight.
pub type Count = Int where 1 <= it <= max_count

// A length of simulated time, in microseconds.
pub type Span = Int where 1 <= it <= max_seconds * 1_000_000
