import random

fn span(start: Int, end: Int) -> Span { Span { start, end } }

fn listed(rank: Int, title: Str, start: Int, end: Int) -> Program {
  Program { origin: :feed(rank, "source {rank}"), id: title, title, span: span(start, end) }
}

fn pinned(title: Str, start: Int, end: Int) -> Program {
  Program { origin: :pin, id: title, title, span: span(start, end) }
}

// The first 100 minutes, merged.
fn merged(programs: [Program], issues: Issues = Map()) -> Text {
  merge(span(0, 100), programs, issues)
    .map(entry => "{entry.span.start}-{entry.span.end} {entry.program?.title else "none"}")
    .join(", ")
}

expect merged([]) == "0-100 none"

test "a higher source splits a lower program, and the pieces keep its identity" {
  (film, news) = (listed(2, "Film", 10, 90), listed(1, "News", 40, 50))
  expect merge(span(0, 100), [film, news], Map()) == [
    Entry { span: span(0, 10), program: none },
    Entry { span: span(10, 40), program: film },
    Entry { span: span(40, 50), program: news },
    Entry { span: span(50, 90), program: film },
    Entry { span: span(90, 100), program: none },
  ]
}

test "a lower source only fills what a higher one leaves" {
  expect merged([listed(1, "Film", 0, 90), listed(2, "News", 40, 50), listed(2, "Quiz", 80, 100)])
    == "0-90 Film, 90-100 Quiz"
}

test "a pin outranks the highest source" {
  expect merged([listed(1, "News", 40, 50), pinned("Fix", 0, 45)])
    == "0-45 Fix, 45-50 News, 50-100 none"
}

test "programs are cut at the window's edges" {
  outside = [listed(1, "Before", -9, 0), listed(1, "After", 100, 4_223_371_679)]
  expect merged(outside) == "0-100 none"
  expect merged([listed(1, "Early", -9, 1), listed(1, "Late", 99, 200)])
    == "0-1 Early, 1-99 none, 99-100 Late"
}

test "back-to-back showings stay apart, and a program that's listed twice is shown once" {
  (first, repeat) = (listed(1, "News", 0, 50), listed(1, "News", 50, 100))
  expect merged([first, repeat, first]) == "0-50 News, 50-100 News"
}

test "within a source, the later start wins, then the earlier end, then the lesser id" {
  expect merged([listed(1, "A", 0, 60), listed(1, "B", 50, 100)]) == "0-50 A, 50-100 B"
  expect merged([listed(1, "A", 0, 100), listed(1, "B", 0, 30)]) == "0-30 B, 30-100 A"
  expect merged([listed(1, "B", 0, 100), listed(1, "A", 0, 100)]) == "0-100 A"
}

fn reissued(issued: Int, program: Program) -> Program { Program { ..program, issued } }

// Each issue is its source's rank, its issue time, and its period's start and end.
fn by_source(dated: [(Int, Int, Int, Int)]) -> Issues {
  var issues = Issues()
  for (rank, issued, start, end) in dated {
    issues.get_or_insert("source {rank}", []).push(Issue { issued, period: span(start, end) })
  }

  issues
}

test "a superseded minute goes to the later issue, then to a lower source, then to filler" {
  (film, news) = (listed(1, "Film", 0, 100), reissued(7, listed(1, "News", 20, 30)))
  expect merged([film, news, listed(2, "Repeat", 0, 40)], by_source([(1, 7, 20, 50)]))
    == "0-20 Film, 20-30 News, 30-40 Repeat, 40-50 none, 50-100 Film"
}

test "an issue supersedes no pin, no other source and no file of its own time" {
  film = reissued(7, listed(1, "Film", 0, 100))
  expect merged([film, pinned("Fix", 0, 10)], by_source([
    (1, 7, 0, 100),
    (1, 7, 0, 50),
    (2, 8, 0, 100),
  ])) == "0-10 Fix, 10-100 Film"
}

test "an undated file is earlier than the earliest issue" {
  expect merged([listed(1, "Film", 0, 100)], by_source([(1, -1_036_120_320, 50, 200)]))
    == "0-50 Film, 50-100 none"
}

// Few ranks and times, so that programs often overlap and tie. Rank 0 stands for a pin. A sketch
// with an issue time is a dated file, whose period has a margin on each side of its one program.
type FewRanks = Int where 0 <= it <= 3
type FewMinutes = Int where 0 <= it <= 24
type FewIssues = Int where -1 <= it <= 1

data Sketch {
  rank: FewRanks,
  start: FewMinutes,
  extra_length: FewMinutes,
  is_news: Bool,
  issued: FewIssues?,
  margin: FewRanks,
}

fn Sketch.program(self) -> Program {
  title = if @is_news { "News" } else { "Film" }
  end = @start + 1 + @extra_length
  if @rank == 0 { return pinned(title, @start, end) }
  program = listed(@rank, title, @start, end)
  if @issued is some(issued) { reissued(issued, program) } else { program }
}

fn Sketch.is_within(self, margin: Int, minute: Int) -> Bool {
  @start - margin <= minute <= @start + @extra_length + margin
}

fn merge_of(sketches: [Sketch]) -> List<Entry> {
  dated = sketches.filter_map(one => {
    (
      Int(one.rank),
      Int(try one.issued),
      one.start - one.margin,
      one.start + 1 + one.extra_length + one.margin,
    )
  })

  merge(span(5, 30), sketches.map(one => one.program()), by_source(dated))
}

// A plain model, which narrows the candidates for one minute a rule at a time.
fn winner_at(sketches: [Sketch], minute: Int) -> Program? {
  var left = sketches.filter(one => one.is_within(0, minute))
  for other in sketches {
    if other.rank > 0 and other.issued is some(later) and other.is_within(other.margin, minute) {
      left.retain(one => one.rank != other.rank or (one.issued is some(own) and own >= later))
    }
  }

  best_rank = try left.map(one => one.rank).min()
  left.retain(one => one.rank == best_rank)
  latest_start = try left.map(one => one.start).max()
  left.retain(one => one.start == latest_start)
  shortest = try left.map(one => one.extra_length).min()
  left.retain(one => one.extra_length == shortest)
  (left.first_where(one => not one.is_news) else left[0]).program()
}

test "matches a plain model, and splits a program only where it loses" (sketches: List<Sketch>) {
  entries = merge_of(sketches)
  var minute = 5
  for at, entry in entries {
    expect entry.span.start == minute
    expect at == 0 or entries[at - 1].program != entry.program
    while minute < entry.span.end {
      expect entry.program == winner_at(sketches, minute)
      minute += 1
    }
  }

  expect minute == 30
}

test "any order of the same files gives the same timeline" (sketches: List<Sketch>, seed: u64) {
  var shuffled = copy sketches, rng = random.new(seed)
  rng.shuffle(edit shuffled)
  expect merge_of(shuffled) == merge_of(sketches)
}
