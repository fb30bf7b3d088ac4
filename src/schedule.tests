// A window of 100 minutes, with filler at these starts and ends.
fn with_entries(spans: [(Int, Int)]) -> Schedule {
  Schedule {
    timeline: Timeline { start_minute: 0, end_minute: 100, revision: 0, merged_at: Moment.epoch() },
    entries: Map.of(spans, ((start, end)) => {
      (start, EntryRow { end_minute: end, kind: :no_listing, title: "" })
    }),
  }
}

test "a timeline with a gap or a double-booked minute can't be saved" {
  expect with_entries([(40, 100), (0, 40)]).is_valid()
  expect not with_entries([]).is_valid()
  expect not with_entries([(1, 100)]).is_valid()
  expect not with_entries([(0, 99)]).is_valid()
  expect not with_entries([(0, 101)]).is_valid()
  expect not with_entries([(0, 40), (41, 100)]).is_valid()
  expect not with_entries([(0, 41), (40, 100)]).is_valid()
  expect not with_entries([(0, 100), (40, 50)]).is_valid()
  expect not with_entries([(0, 40), (40, 40)]).is_valid()
}
