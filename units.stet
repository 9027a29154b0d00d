// The numbers that the private modules use, and arithmetic on totals of work.
//
// fairqueue.stet declares the same three types for users, and can't just export these. Stet knows a
// saved type by the module that declares it, so a program that saves its Limits or a Report would
// stop building until its author had vouched for the old data. For the same reason, `Used` has to
// stay in floods.stet, and be built on the Micros of fairqueue.stet.

pub type Count = Size where it >= 1

// How long a request is expected to take, or did take.
pub type Work = Duration where it >= 0s

// A total of Work, in microseconds. A Duration would stop counting once it was large enough.
pub type Micros = i128

pub fn plus(a: Micros, b: Micros) -> Micros { a.checked_add(b) else total_is_too_large() }

// How far `a` is above `b`, or 0 if it isn't.
pub fn excess(a: Micros, b: Micros) -> Micros {
  if a <= b { 0 } else { a.checked_sub(b) else total_is_too_large() }
}

// It would take some 2^66 requests of the longest Duration to get here.
pub fn total_is_too_large() -> never { panic("a total of work doesn't fit in 128 bits") }
