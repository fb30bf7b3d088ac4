// Times in a schedule, which are whole minutes.

// Counted from the start of 1970 in UTC. The range is the years 0 to 9999, which RFC 3339 can
// write.
pub type Minute = Int where -1_036_120_320 <= it < 4_223_371_680

// The minutes from `start` up to, but not including, `end`.
pub data Span { start: Minute, end: Minute } where start < end

pub fn Span.length(self) -> Int { @end - @start }
