// Merges overlapping programs into one timeline. This module reads and saves nothing.
import ./minutes { Minute, Span }

// A channel's sources are ranked from 1, which is the highest.
pub type Rank = Int where it >= 1

pub type Origin = pin | feed(rank: Rank, source: Text)

// `id` is the source's own name for the program, or a pin's id.
pub data Program { origin: Origin, id: Text, title: Text, span: Span }

// A piece of a program, or filler if there's none.
pub data Entry { span: Span, program: Program? }

// ## The rules, in the spec's words

pub spec fn covers(span: Span, minute: Int) -> Bool { span.start <= minute < span.end }

pub spec fn outranks(a: Origin, b: Origin) -> Bool {
  :feed(rank_b, _) = b else return false
  :feed(rank_a, _) = a else return true
  rank_a < rank_b
}

// ## Merging

pub fn merge(window: Span, programs: [Program]) -> List<Entry> {
  // No gaps, no double-booked minutes, and nothing outside the window.
  claim every minute: Int {
    result.count(entry => covers(entry.span, minute)) == if covers(window, minute) { 1 } else { 0 }
  }

  // A program that covers a minute never loses it to filler, or to a source that it outranks.
  claim every entry in result {
    every minute in entry.span.start..entry.span.end {
      every rival in programs {
        if covers(rival.span, minute) {
          entry.program is some(winner) and not outranks(rival.origin, winner.origin)
        }
      }
    }
  }

  // A piece has the title and identity of one of the programs, and lies inside it.
  claim every entry in result {
    if entry.program is some(program) {
      programs.has(program)
        and program.span.start <= entry.span.start
        and entry.span.end <= program.span.end
    }
  }

  ordered = programs.sorted_by(program => program.precedence())
  entries_of(window, ordered, winners_of(window, ordered))
}

// The least of these wins a minute. Only equal programs tie, so the order that they came in never
// decides. Within a source, the later start wins, so that a short insert cuts into a long program.
fn Program.precedence(self) -> (Int, Int, Int, Str, Str, Str) {
  (rank, source) = match @origin {
    :pin => (0, "")
    :feed(rank, source) => (Int(rank), source[..])
  }

  (rank, -@span.start, @span.end, @id[..], @title[..], source)
}

// Whether `at` is the position of the first program that covers the minute, or is just past the
// last program if none does.
spec fn is_first_at(ordered: [Program], minute: Int, at: Int) -> Bool {
  0 <= at <= ordered.size
    and (at == ordered.size or covers(ordered[at].span, minute))
    and every earlier in 0..at { not covers(ordered[earlier].span, minute) }
}

// For each minute of the window, returns the position of the program that wins it. Each program is
// painted over the weaker ones.
fn winners_of(window: Span, ordered: [Program]) -> List<Int> {
  claim result.size == window.end - window.start
  claim every i in 0..result.size { is_first_at(ordered, window.start + i, result[i]) }

  var winners: List<Int> = List.filled(window.length(), ordered.size)
  for at, program in reverse ordered {
    invariant winners.size == window.end - window.start
    invariant every i in 0..winners.size {
      at <= winners[i] <= ordered.size
        and (winners[i] == ordered.size or covers(ordered[winners[i]].span, window.start + i))
        and every earlier in at..winners[i] { not covers(ordered[earlier].span, window.start + i) }
    }

    start = max(program.span.start, window.start) - window.start
    end = min(program.span.end, window.end) - window.start
    if start < end { winners[start..end].fill(at) }
  }

  winners
}

// Makes one entry of each run of minutes that have the same winner.
fn entries_of(window: Span, ordered: [Program], winners: [Int]) -> List<Entry> {
  proved require winners.size == window.end - window.start
  claim every minute: Int {
    result.count(entry => covers(entry.span, minute)) == if covers(window, minute) { 1 } else { 0 }
  }

  claim every entry in result {
    window.start <= entry.span.start
      and entry.span.end <= window.end
      and every minute in entry.span.start..entry.span.end {
        entry.program == ordered.get(winners[minute - window.start])
      }
  }

  var entries = List<Entry>(), start = 0
  while start < winners.size {
    invariant 0 <= start <= winners.size
    invariant every minute: Int {
      entries.count(entry => covers(entry.span, minute))
        == if window.start <= minute < window.start + start { 1 } else { 0 }
    }

    invariant every entry in entries {
      window.start <= entry.span.start
        and entry.span.end <= window.end
        and every minute in entry.span.start..entry.span.end {
          entry.program == ordered.get(winners[minute - window.start])
        }
    }

    var end = start + 1
    while end < winners.size and winners[end] == winners[start] {
      invariant start < end <= winners.size
      invariant every i in start..end { winners[i] == winners[start] }

      end += 1
    }

    span = Span { start: window.start + start, end: window.start + end }
    entries.push(Entry { span, program: ordered.get(winners[start]) })
    start = end
  }

  entries
}
