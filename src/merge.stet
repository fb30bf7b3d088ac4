// Merges overlapping programs into one timeline. This module reads and saves nothing.
import ./minutes { Minute, Span, covers }
import ./reissues { Issue, is_issued_after, is_later, latest_first }

part merge_proofs

// A channel's sources are ranked from 1, which is the highest.
pub type Rank = Int where it >= 1

pub type Origin = pin | feed(rank: Rank, source: Text)

// `id` is the source's own name for the program, or a pin's id. `issued` is its file's.
pub data Program { origin: Origin, id: Text, title: Text, span: Span, issued: Minute? = none }

// Each source's issues, by its name.
pub type Issues = Map<Text, List<Issue>>

// A piece of a program, or filler if there's none.
pub data Entry { span: Span, program: Program? }

// ## The rules, in the spec's words

pub spec fn is_superseded_at(issues: Issues, program: Program, minute: Int) -> Bool {
  program.origin is :feed(_, source)
    and issues.get(source) is some(own)
    and reissues.supersedes(own, program.issued, minute)
}

// A listing doesn't cover a minute at which it's superseded.
pub spec fn still_covers(issues: Issues, program: Program, minute: Int) -> Bool {
  covers(program.span, minute) and not is_superseded_at(issues, program, minute)
}

pub spec fn outranks(a: Origin, b: Origin) -> Bool {
  :feed(rank_b, _) = b else return false
  :feed(rank_a, _) = a else return true
  rank_a < rank_b
}

// NOTES.md has the rule for a source's own overlaps. The last three tests only make the choice
// definite, and `rivals_share_an_issue_time` shows that the issue time never decides a minute.
pub spec fn beats(a: Program, b: Program) -> Bool {
  if outranks(a.origin, b.origin) { return true }
  if outranks(b.origin, a.origin) { return false }
  if a.issued != b.issued { return is_later(a.issued, b.issued) }
  if a.span.start != b.span.start { return a.span.start > b.span.start }
  if a.span.end != b.span.end { return a.span.end < b.span.end }
  if a.id != b.id { return a.id < b.id }
  if a.title != b.title { return a.title < b.title }
  a.origin is :feed(_, source_a) and b.origin is :feed(_, source_b) and source_a < source_b
}

pub spec fn keeps(programs: [Program], issues: Issues, program: Program, minute: Int) -> Bool {
  still_covers(issues, program, minute) and every rival in programs {
    not (still_covers(issues, rival, minute) and beats(rival, program))
  }
}

pub spec fn total_of_pieces(entries: [Entry], program: Program) -> Int {
  entries.sum(entry => {
    if entry.program is some(shown) and shown == program {
      entry.span.end - entry.span.start
    } else {
      0
    }
  })
}

pub spec fn is_in_order_of_time(entries: [Entry]) -> Bool {
  every later in 0..entries.size {
    every earlier in 0..later { entries[earlier].span.end <= entries[later].span.start }
  }
}

// ## Merging

// Returns the timeline of the window, in order of time.
pub fn merge(window: Span, programs: [Program], issues: Issues) -> List<Entry> {
  // No gaps, no double-booked minutes, and nothing outside the window.
  claim every minute: Int {
    result.count(entry => covers(entry.span, minute)) == if covers(window, minute) { 1 } else { 0 }
  }

  claim is_in_order_of_time(result)

  // A program that covers a minute never loses it to filler, or to a source that it outranks.
  claim every entry in result {
    every minute in entry.span.start..entry.span.end {
      every rival in programs {
        if still_covers(issues, rival, minute) {
          entry.program is some(winner) and not outranks(rival.origin, winner.origin)
        }
      }
    }
  }

  // No minute shows a listing that's superseded there.
  claim every entry in result {
    every minute in entry.span.start..entry.span.end {
      if entry.program is some(program) { not is_superseded_at(issues, program, minute) }
    }
  }

  // A piece has the title and identity of one of the programs, and lies inside it.
  claim every entry in result {
    if entry.program is some(program) {
      programs.has(program)
        and program.span.start <= entry.span.start
        and entry.span.end <= program.span.end
    }
  }

  // A program's pieces add up to exactly the minutes that it kept.
  claim every program in programs {
    total_of_pieces(result, program) == range_list(window.start, window.end)
      .count(minute => keeps(programs, issues, program, minute))
  }

  ordered = by_precedence(programs)
  winners = winners_of(window, ordered, issues)
  prove every program in programs {
    minutes_won(window.start, window.end, ordered, winners, program)
      == range_list(window.start, window.end)
        .count(minute => keeps(programs, issues, program, minute))
  } by {
    prove every minute in window.start..window.end {
      is_won_by(ordered, winners, minute - window.start, program)
        == keeps(programs, issues, program, minute)
    }
  }

  entries = entries_of(window, ordered, winners)

  // An entry's program won its first and last minutes, so it covers both.
  prove every entry in entries {
    is_first_at(ordered, issues, entry.span.start, winners[entry.span.start - window.start])
      and is_first_at(
        ordered,
        issues,
        entry.span.end - 1,
        winners[entry.span.end - 1 - window.start],
      )
      and entry.program == ordered.get(winners[entry.span.start - window.start])
      and entry.program == ordered.get(winners[entry.span.end - 1 - window.start])
  }

  entries
}

// Whether the program is undated, or its source has an issue of that time with it in its period.
spec fn is_in_own_period(issues: Issues, source: Text, program: Program) -> Bool {
  issued = program.issued else return true
  own = issues.get(source) else return false
  any issue in own {
    issue.issued == issued
      and issue.period.start <= program.span.start
      and program.span.end <= issue.period.end
  }
}

// A source's programs only compete for a minute if they were issued together, or are both undated.
pub proof fn rivals_share_an_issue_time(
  issues: Issues,
  source: Text,
  a: Program,
  b: Program,
  minute: Int,
) {
  require every program in [a, b] {
    program.origin is :feed(_, name)
      and name == source
      and is_in_own_period(issues, source, program)
      and still_covers(issues, program, minute)
  }

  claim a.issued == b.issued
}

pub spec fn are_reordered(issues: Issues, others: Issues) -> Bool {
  every source: Text {
    is_permutation(issues.get(source) else [], others.get(source) else [])
  }
}

// The order that programs and issues were uploaded in makes no difference.
pub proof fn order_is_ignored(
  window: Span,
  programs: [Program],
  shuffled: [Program],
  issues: Issues,
  shuffled_issues: Issues,
) {
  require is_permutation(programs, shuffled), are_reordered(issues, shuffled_issues)
  claim merge(window, programs, issues) == merge(window, shuffled, shuffled_issues)

  permutation_sorted(by_precedence(programs), by_precedence(shuffled), (a, b) => beats(a, b))
  prove every program: Program {
    every minute: Int {
      is_superseded_at(issues, program, minute)
        == is_superseded_at(shuffled_issues, program, minute)
    }
  }

  ordered = by_precedence(programs)
  prove winners_of(window, ordered, issues) == winners_of(window, ordered, shuffled_issues)
}

// Whether `shown` is just `sent`, but that many minutes later.
spec fn is_delayed_copy(sent: Program, delay: Int, shown: Program) -> Bool {
  minutes.is_delayed(sent.span, delay, shown.span) and shown == Program { ..sent, span: shown.span }
}

// A +1 channel doesn't differ from its parent. When a source's listings and issues are delayed,
// each listing keeps the same minutes against the rest of them, only later.
pub proof fn delay_only_moves(
  source: Text,
  delay: Int,
  sent: [Program],
  sent_issues: Issues,
  shown: [Program],
  shown_issues: Issues,
) {
  require shown.size == sent.size
  require every at, program in sent {
    program.origin is :feed(_, name)
      and name == source
      and is_delayed_copy(program, delay, shown[at])
  }

  require sent_issues.get(source) is some(own)
    and shown_issues.get(source) is some(delayed)
    and reissues.are_delayed(own, delay, delayed)

  claim every at, program in sent {
    every minute: Int {
      keeps(shown, shown_issues, shown[at], minute + delay)
        == keeps(sent, sent_issues, program, minute)
    }
  }
}

fn by_precedence(programs: [Program]) -> List<Program> {
  claim is_permutation(result, programs) and is_ordered(result)

  programs.sorted_by(program => program.precedence())
}

// The least of these wins a minute. Only equal programs tie, so the order that they came in never
// decides. Within an issue, the later start wins, so that a short insert cuts into a long program.
fn Program.precedence(self) -> (Int, Int, Int, Int, Str, Str, Str) {
  (rank, source) = match @origin {
    :pin => (0, "")
    :feed(rank, source) => (Int(rank), source[..])
  }

  (rank, latest_first(@issued), -@span.start, @span.end, @id[..], @title[..], source)
}

// For each minute of the window, returns the position of the program that wins it. Each source is
// painted over the weaker ones. Programs aren't cut into pieces first, since a few thousand short
// issues could cut each of them a few thousand times.
fn winners_of(window: Span, ordered: [Program], issues: Issues) -> List<Int> {
  proved require is_ordered(ordered)
  claim result.size == window.end - window.start
  claim every i in 0..result.size { is_first_at(ordered, issues, window.start + i, result[i]) }

  var winners: List<Int> = List.filled(window.length(), ordered.size), end = ordered.size
  while end > 0 {
    invariant every i in 0..winners.size {
      is_first_from(end, ordered, issues, window.start + i, winners[i])
    }

    origin = ordered[end - 1].origin
    var start = end - 1
    while start > 0 and ordered[start - 1].origin == origin { start -= 1 }

    firsts = firsts_of_source(window, origin, ordered[start..end], issues)
    winners = List.filled_by(winners.size, i => {
      if start + firsts[i] < end { start + firsts[i] } else { winners[i] }
    })

    end = start
  }

  winners
}

// For each minute of the window, returns the position of the first program that still covers it.
fn firsts_of_source(window: Span, origin: Origin, own: [Program], issues: Issues) -> List<Int> {
  proved require is_ordered(own), every program in own { program.origin == origin }
  claim result.size == window.end - window.start
  claim every i in 0..result.size { is_first_at(own, issues, window.start + i, result[i]) }

  firsts = minutes.first_covering(window, own.map(program => program.span))
  latest = reissues.latest_issued(window, own_issues(issues, origin))

  // The latest issue comes first, so if the first program is superseded, so are the rest.
  List.filled_by(firsts.size, i => {
    at = firsts[i]
    if at < own.size and not is_issued_after(latest[i], own[at].issued) { at } else { own.size }
  })
}

fn own_issues(issues: Issues, origin: Origin) -> [Issue] {
  if origin is :feed(_, source) and issues.get(source) is some(own) { own } else { [] }
}

// Makes one entry of each run of minutes that have the same winner.
fn entries_of(window: Span, ordered: [Program], winners: [Int]) -> List<Entry> {
  proved require winners.size == window.end - window.start
  claim every minute: Int {
    result.count(entry => covers(entry.span, minute)) == if covers(window, minute) { 1 } else { 0 }
  }

  claim is_in_order_of_time(result)
  claim every entry in result {
    window.start <= entry.span.start
      and entry.span.end <= window.end
      and every minute in entry.span.start..entry.span.end {
        entry.program == ordered.get(winners[minute - window.start])
      }
  }

  claim every program: Program {
    total_of_pieces(result, program)
      == minutes_won(window.start, window.end, ordered, winners, program)
  }

  var entries = List<Entry>(), start = 0
  while start < winners.size {
    invariant every minute: Int {
      entries.count(entry => covers(entry.span, minute))
        == if window.start <= minute < window.start + start { 1 } else { 0 }
    }

    invariant every program: Program {
      total_of_pieces(entries, program)
        == minutes_won(window.start, window.start + start, ordered, winners, program)
    }

    var end = start + 1
    while end < winners.size and winners[end] == winners[start] { end += 1 }

    span = Span { start: window.start + start, end: window.start + end }
    entries.push(Entry { span, program: ordered.get(winners[start]) })
    start = end
  }

  entries
}
