// The forest's days. Its clock counts the seconds since it began.

pub const day_seconds = 150

// The first day is number 1.
pub fn day_at(now: F64) -> Int { now.to_int_clamped() / day_seconds + 1 }
