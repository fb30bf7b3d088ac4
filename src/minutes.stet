// Times in a schedule, which are whole minutes.
import time

// These bound the years 0 to 9999, which RFC 3339 can write.
const first_minute = -1_036_120_320
const last_minute = 4_223_371_679

const max_delay = 1_440

// How many minutes late a source's schedule is shown.
pub type Delay = Int where 0 <= it <= max_delay

// Counted from the start of 1970 in UTC. A delay can take a program's end past the year 9999.
// That's kept exact until it's shown, since the sooner end can decide which of two programs wins.
pub type Minute = Int where first_minute <= it <= last_minute + max_delay

pub type WritableMinute = Int where first_minute <= it <= last_minute

// The minutes from `start` up to, but not including, `end`.
pub data Span { start: Minute, end: Minute } where start < end

pub fn Span.length(self) -> Int { @end - @start }

pub fn Span.later_by(self, delay: Delay) -> Span {
  Span { start: @start + delay, end: @end + delay }
}

pub fn Span.earlier_by(self, delay: Delay) -> Span {
  Span { start: @start - delay, end: @end - delay }
}

pub fn Span.widened_to(self, other: Span) -> Span {
  Span { start: min(@start, other.start), end: max(@end, other.end) }
}

pub spec fn covers(span: Span, minute: Int) -> Bool { span.start <= minute < span.end }

pub spec fn is_delayed(sent: Span, delay: Int, shown: Span) -> Bool {
  shown.start == sent.start + delay and shown.end == sent.end + delay
}

const minutes_per_day = 24 * 60
const window_days = 28

// The minutes that a merge covers, from the last midnight in UTC.
pub fn window_at(now: Moment) -> Span {
  claim result.end - result.start == 40_320 and result.start % 1_440 == 0

  // Today is its first day, in any year that a Minute can be in.
  claim if Minute.of(now.seconds().floor_div(60)) is some(minute) {
    result.start <= minute < result.start + 1_440
  }

  start = time.date(now).day_number() * minutes_per_day
  Span { start, end: start + window_days * minutes_per_day }
}

// A minute as requests, replies and schedule files write it, which is RFC 3339 with any offset.
pub data Time { minute: WritableMinute }

// An end that's past the year 9999 shows as that year's last minute.
pub fn Time.of_end(end: Minute) -> Time { Time { minute: min(end, last_minute) } }

pub Time is Shown {
  fn text(self) -> Text { "{time.Timestamp.of(Moment.from_seconds(@minute * 60))}" }
}

pub Time is FromText {
  misfit = "must be a whole minute with its offset, such as 2027-03-01T18:30:00Z"

  fn read(text: Str) -> Time? {
    moment = try time.parse(text)
    if moment.micros() % 60_000_000 != 0 { return none }
    Time { minute: try WritableMinute.of(moment.seconds() / 60) }
  }
}

// Returns none unless `end` is after `start`.
pub fn between(start: Time, end: Time) -> Span? {
  if start.minute < end.minute { Span { start: start.minute, end: end.minute } } else { none }
}

// Returns the shortest span that takes in all of these, or none if there are none.
pub fn enclosing(spans: [Span]) -> Span? {
  claim (result is none) == spans.is_empty()
  claim if result is some(whole) {
    (every span in spans { whole.start <= span.start and span.end <= whole.end })
      and (any span in spans { span.start == whole.start })
      and (any span in spans { span.end == whole.end })
  }

  var whole = try spans.first()
  for span in spans { whole = whole.widened_to(span) }
  whole
}

// Whether `at` is the position of the first span that covers the minute, or is just past the last
// span if none does.
pub spec fn is_first_to_cover(spans: [Span], minute: Int, at: Int) -> Bool {
  0 <= at <= spans.size
    and (at == spans.size or covers(spans[at], minute))
    and every earlier in 0..at { not covers(spans[earlier], minute) }
}

const block_minutes = 256

// For each minute of the window, returns the position of the first span that covers it. Each span
// is painted over the later ones, by whole blocks where it can be, so a long one costs little more
// than a short one.
pub fn first_covering(window: Span, spans: [Span]) -> List<Int> {
  claim result.size == window.end - window.start
  claim every i in 0..result.size { is_first_to_cover(spans, window.start + i, result[i]) }

  var by_minute: List<Int> = List.filled(window.length(), spans.size)
  var by_block: List<Int> = List.filled(window.length() / block_minutes + 1, spans.size)
  for at, span in reverse spans {
    // Each minute, or its block, holds the first of the spans painted so far that covers it.
    invariant every i in 0..by_minute.size {
      first = min(by_minute[i], by_block[i / block_minutes])
      at <= first <= spans.size
        and (first == spans.size or covers(spans[first], window.start + i))
        and every earlier in at..first { not covers(spans[earlier], window.start + i) }
    }

    start = max(span.start, window.start) - window.start
    end = min(span.end, window.end) - window.start
    if start >= end { continue }

    (first_block, end_block) = (start.ceil_div(block_minutes), end / block_minutes)
    if first_block < end_block {
      by_minute[start..first_block * block_minutes].fill(at)
      by_block[first_block..end_block].fill(at)
      by_minute[end_block * block_minutes..end].fill(at)
    } else {
      by_minute[start..end].fill(at)
    }
  }

  List.filled_by(by_minute.size, i => min(by_minute[i], by_block[i / block_minutes]))
}
