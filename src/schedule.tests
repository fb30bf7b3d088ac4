// A window of 100 minutes, with filler at these starts and ends.
fn with_entries(spans: [(Int, Int)]) -> Schedule {
  Schedule {
    timeline: Timeline { start_minute: 0, end_minute: 100, revision: 0, merged_at: Moment.epoch() },
    entries: Map.of(spans, ((start, end)) => {
      (start, EntryRow { end_minute: end, kind: :no_listing, title: "" })
    }),
  }
}

test "a timeline with a gap or a double-booked minute can't be saved" {
  expect with_entries([(40, 100), (0, 40)]).is_valid()
  expect not with_entries([]).is_valid()
  expect not with_entries([(1, 100)]).is_valid()
  expect not with_entries([(0, 99)]).is_valid()
  expect not with_entries([(0, 101)]).is_valid()
  expect not with_entries([(0, 40), (41, 100)]).is_valid()
  expect not with_entries([(0, 41), (40, 100)]).is_valid()
  expect not with_entries([(0, 100), (40, 50)]).is_valid()
  expect not with_entries([(0, 40), (40, 40)]).is_valid()
}

const window = Span { start: 0, end: 100 }

fn pin_at(start: Int, end: Int) -> Pin {
  Pin { title: "Fix", start_minute: start, end_minute: end }
}

test "a timeline that hides any of a pin can't be saved" {
  var saved = Schedule {}
  saved.add_pin(1, pin_at(-5, 10), window)
  saved.add_pin(2, pin_at(90, 110), window)
  saved.add_pin(3, pin_at(110, 120), window)
  saved.remerge(window, [], Map(), 0, Moment.epoch())
  expect saved.is_valid() and saved.entries.size == 3

  saved.pins[4] = each(pin_at(10, 90), pin_at(50, 60), pin_at(5, 20))
  expect not saved.is_valid()
}

test "pins have a quota" {
  var saved = Schedule {
    pins: Map.of(List.filled_by(max_pins - 1, i => i), i => (i, pin_at(i, i + 1))),
  }

  saved.add_pin(max_pins, pin_at(9_000, 9_001), window)
  expect saved.add_pin(max_pins + 1, pin_at(9_001, 9_002), window) fails error.Error {
    status: 409,
    ..,
  }
}

// Few minutes, so that things often overlap, touch and cross the window's edges.
type FewMinutes = Int where 0 <= it <= 12
type FewIds = Int where 0 <= it <= 3
data Slot { start: FewMinutes, extra_length: FewIds }
type Step = add(Slot) | remove(FewIds) | list(Slot) | next_day

test "the check at every save refuses nothing that `update` leaves" (steps: List<Step>) {
  var saved = Schedule {}, listed = List<Program>(), today = 2
  for id, step in steps {
    var change: PinChange? = none
    match step {
      :add(slot) => change = :add(id, pin_at(slot.start, slot.start + 1 + slot.extra_length))
      :remove(which) => change = :remove(saved.pins.keys().get(which) else id)
      :list(slot) => {
        span = Span { start: slot.start, end: slot.start + 1 + slot.extra_length }
        listed.push(Program { origin: :feed(1, "feed"), id: "{id}", title: "Fix", span })
      }
      :next_day => today += 1
    }

    // The claims say just when a change is refused.
    saved.update(
      change,
      Span { start: today, end: today + 8 },
      listed,
      Map(),
      0,
      Moment.epoch(),
    ) catch _ {}
    expect saved.is_valid()
  }
}
