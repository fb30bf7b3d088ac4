expect Time.read("1970-01-01T01:00:00Z") == Time { minute: 60 }
expect Time.read("1970-01-01T01:00:00+02:00") == Time { minute: -60 }
expect "{Time { minute: 90 }}" == "1970-01-01T01:30:00Z"
expect Time.read("0000-01-01T00:00:00Z") == Time { minute: -1_036_120_320 }
expect Time.read("9999-12-31T23:59:00Z") == Time { minute: 4_223_371_679 }

test "a time isn't rounded, and its offset isn't guessed" {
  text = each(
    "2027-03-01T18:30:01Z",
    "2027-03-01T18:30:00.5Z",
    "1969-03-01T18:30:30Z",
    "2027-03-01T18:30:00",
    "2027-02-30T18:30:00Z",
    "9999-12-31T23:59:00-01:00",
    "",
  )
  expect Time.read(text) is none
}

test "a time reads back" (written: Time) { expect Time.read("{written}") == written }

test "a delayed end is exact, and only shows as the last minute if it's past the year 9999" {
  late = Span { start: 4_223_371_600, end: 4_223_371_650 }
  expect late.later_by(60) == Span { start: 4_223_371_660, end: 4_223_371_710 }
  expect "{Time.of_end(late.later_by(28).end)}" == "9999-12-31T23:58:00Z"
  expect "{Time.of_end(late.later_by(each(29, 30, 60)).end)}" == "9999-12-31T23:59:00Z"
}

test "the window is four weeks from the last midnight" {
  expect window_at(Moment.from_seconds(86_399)) == Span { start: 0, end: 40_320 }
  expect window_at(Moment.from_seconds(86_400)) == Span { start: 1_440, end: 41_760 }
}

test "the enclosing span runs from the first start to the last end, in any order" {
  (early, late) = (Span { start: 0, end: 10 }, Span { start: 20, end: 30 })
  expect enclosing([]) is none
  expect enclosing(each([early, late], [late, early])) == Span { start: 0, end: 30 }
}

// A minute on or beside the edge of a block.
type FewBlocks = Int where -1 <= it <= 4
type Nudge = Int where -1 <= it <= 1
data Edge { block: FewBlocks, nudge: Nudge }

fn Edge.minute(self) -> Time { Time { minute: 100 + @block * block_minutes + @nudge } }

test "each minute gets the first span that covers it" (edges: List<(Edge, Edge)>, last: Nudge) {
  window = Span { start: 100, end: 100 + 3 * block_minutes + last }
  spans = edges.filter_map(((start, end)) => between(start.minute(), end.minute()))
  expect first_covering(window, spans) == List.filled_by(window.length(), i => {
    spans.find_where(span => span.start <= 100 + i < span.end) else spans.size
  })
}
