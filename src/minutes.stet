// Times in a schedule, which are whole minutes.
import time

// Counted from the start of 1970 in UTC. The range is the years 0 to 9999, which RFC 3339 can
// write.
pub type Minute = Int where -1_036_120_320 <= it < 4_223_371_680

// The minutes from `start` up to, but not including, `end`.
pub data Span { start: Minute, end: Minute } where start < end

pub fn Span.length(self) -> Int { @end - @start }

const minutes_per_day = 24 * 60
const window_days = 28

// The minutes that a merge covers, from the last midnight in UTC.
pub fn window_at(now: Moment) -> Span {
  claim result.end - result.start == 40_320 and result.start % 1_440 == 0

  // Today is its first day, in any year that a Minute can be in.
  claim if Minute.of(now.seconds().floor_div(60)) is some(minute) {
    result.start <= minute < result.start + 1_440
  }

  start = time.date(now).day_number() * minutes_per_day
  Span { start, end: start + window_days * minutes_per_day }
}

// A minute as requests, replies and schedule files write it, which is RFC 3339 with any offset.
pub data Time { minute: Minute }

pub Time is Shown {
  fn text(self) -> Text { "{time.Timestamp.of(Moment.from_seconds(@minute * 60))}" }
}

pub Time is FromText {
  misfit = "must be a whole minute with its offset, such as 2027-03-01T18:30:00Z"

  fn read(text: Str) -> Time? {
    moment = try time.parse(text)
    if moment.micros() % 60_000_000 != 0 { return none }
    Time { minute: try Minute.of(moment.seconds() / 60) }
  }
}

// Returns none unless `end` is after `start`.
pub fn between(start: Time, end: Time) -> Span? {
  if start.minute < end.minute { Span { start: start.minute, end: end.minute } } else { none }
}
