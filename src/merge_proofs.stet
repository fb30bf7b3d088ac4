// The terms that only the proofs in merge.stet need.
part of merge

// Whether `at` is the position of the first program that still covers the minute, or is just past
// the last program if none does.
spec fn is_first_at(ordered: [Program], issues: Issues, minute: Int, at: Int) -> Bool {
  is_first_from(0, ordered, issues, minute, at)
}

// The same, among the programs from position `from` on.
spec fn is_first_from(from: Int, ordered: [Program], issues: Issues, minute: Int, at: Int) -> Bool {
  0 <= from <= at <= ordered.size
    and (at == ordered.size or still_covers(issues, ordered[at], minute))
    and every earlier in from..at { not still_covers(issues, ordered[earlier], minute) }
}

spec fn is_ordered(programs: [Program]) -> Bool {
  every later in 0..programs.size {
    every earlier in 0..later { not beats(programs[later], programs[earlier]) }
  }
}

spec fn is_won_by(ordered: [Program], winners: [Int], i: Int, program: Program) -> Bool {
  0 <= i < winners.size and 0 <= winners[i] < ordered.size and ordered[winners[i]] == program
}

spec fn minutes_won(
  start: Int,
  end: Int,
  ordered: [Program],
  winners: [Int],
  program: Program,
) -> Int {
  range_list(start, end).count(minute => is_won_by(ordered, winners, minute - start, program))
}
