// What's saved of one channel's merge, as a plain value. timelines.stet locks, loads and saves it.
import error
import json { Json }
import sql { Row }
import ./merge { Entry, Issues, Program }
import ./minutes { Minute, Span, covers }

part schedule_rows

// `revision` is the channel's, when its sources were read.
pub data Timeline is Row {
  start_minute: Minute,
  end_minute: Minute,
  revision: Int,
  merged_at: Moment,
}

pub type Kind = feed | pin | no_listing
pub Kind is Json
pub Kind is Row

// An entry has its own copy of all that it shows, so it stays as it is until the next merge.
pub data EntryRow is Row {
  end_minute: Minute,
  kind: Kind,
  title: Text,
  source: Text? = none,
  program_id: Text? = none,
  program_start_minute: Minute? = none,
  program_end_minute: Minute? = none,
  issued_minute: Minute? = none,
}

pub data Pin is Row { title: Text, start_minute: Minute, end_minute: Minute }
  where start_minute < end_minute

const max_pins = 5_000

// Entries are keyed by the minute that they start at, and pins by their ids.
pub data Schedule {
  timeline: Timeline? = none,
  entries: Map<Int, EntryRow> = Map(),
  pins: Map<Int, Pin> = Map(),
}

// What an editor can do to a channel's pins.
pub type PinChange = add(id: Int, pin: Pin) | remove(id: Int)

// Makes the change, if there is one, and merges the window. Every write goes through this.
pub fn Schedule.update(
  edit self,
  change: PinChange?,
  window: Span,
  take listed: List<Program>,
  issues: Issues,
  revision: Int,
  now: Moment,
) {
  // A pin stays as it is until its day has passed, or an editor removes that very pin.
  claim every id, pin in old @pins {
    if pin.end_minute > window.start and change != some(:remove(id)) { @pins.get(id) == some(pin) }
  }

  // A new pin is kept, a removed one is gone, and no other appears.
  claim if succeeds and change is some(:add(id, pin)) { @pins.get(id) == some(pin) }
  claim if change is some(:remove(id)) { not @pins.has(id) }
  claim every id, pin in @pins {
    (old @pins).get(id) == some(pin) or change == some(:add(id, pin))
  }

  // No minute is pinned twice.
  claim if are_all_apart(old @pins) { are_all_apart(@pins) }

  // Only a faulty change is refused.
  claim succeeds == match change {
    some(:add(_, pin)) => has_room_for(old @pins, pin, window)
    some(:remove(id)) => (old @pins).has(id)
    none => true
  }

  // The timeline is the merge of what's listed and of the pins that are left.
  claim if succeeds { @is_merge_of(window, old listed, issues) }

  match change {
    some(:add(id, pin)) => @add_pin(id, pin, window)
    some(:remove(id)) => @remove_pin(id)
    none => {}
  }

  @remerge(window, listed, issues, revision, now)
}

// Whether the pin isn't past, shares no minute with another, and is within the quota.
spec fn has_room_for(pins: Map<Int, Pin>, pin: Pin, window: Span) -> Bool {
  pin.end_minute > window.start
    and pins.size < 5_000
    and every _, other in pins { are_apart(pin, other) }
}

spec fn are_all_apart(pins: Map<Int, Pin>) -> Bool {
  every id, pin in pins {
    every other_id, other in pins { id == other_id or are_apart(pin, other) }
  }
}

// Whether no minute is in both.
spec fn are_apart(a: Pin, b: Pin) -> Bool {
  every minute in a.start_minute..a.end_minute { not (b.start_minute <= minute < b.end_minute) }
}

fn Schedule.add_pin(edit self, id: Int, pin: Pin, window: Span) {
  require not @pins.has(id)

  // Just a valid pin is accepted. It's kept as it was given, and the others are left alone.
  claim succeeds == has_room_for(old @pins, pin, window)
  claim if succeeds { @pins.get(id) == some(pin) } else { identical(self, old self) }
  claim every other: Int { other == id or @pins.get(other) == (old @pins).get(other) }

  if pin.end_minute <= window.start {
    fail error.bad_request("end: must be after the window's start")
  }

  for other_id, other in @pins {
    if other.start_minute < pin.end_minute and pin.start_minute < other.end_minute {
      fail error.conflict("It overlaps pin {other_id}.", code: "pin_overlaps")
    }
  }

  if @pins.size >= max_pins {
    fail error.conflict("A channel can have {max_pins} pins.", code: "quota")
  }

  @pins[id] = pin
}

fn Schedule.remove_pin(edit self, id: Int) {
  // Any pin can be removed, and the others are left alone.
  claim succeeds == (old @pins).has(id)
  claim not @pins.has(id)
  claim every other: Int { other == id or @pins.get(other) == (old @pins).get(other) }

  _ = error.found(@pins.swap_remove(id))
}

fn Schedule.remerge(
  edit self,
  window: Span,
  take listed: List<Program>,
  issues: Issues,
  revision: Int,
  now: Moment,
) {
  // A merge never drops or alters a pin that has a minute in the window or after it.
  claim every id, pin in old @pins {
    if pin.end_minute > window.start { @pins.get(id) == some(pin) }
  }

  claim @is_merge_of(window, old listed, issues)

  @pins.retain((_, pin) => pin.end_minute > window.start)
  @entries = merged_rows(window, listed, issues, @pins)
  @timeline = Timeline {
    start_minute: window.start,
    end_minute: window.end,
    revision,
    merged_at: now,
  }
}

spec fn Schedule.is_merge_of(self, window: Span, listed: List<Program>, issues: Issues) -> Bool {
  @timeline is some(timeline)
    and timeline.start_minute == window.start
    and timeline.end_minute == window.end
    and identical(@entries, merged_rows(window, listed, issues, @pins))
}

// A change that leaves this false isn't saved.
pub fn Schedule.is_valid(self) -> Bool {
  timeline = @timeline else return @entries.is_empty() and @pins.is_empty()
  @tiles(timeline) and @pins.all((id, pin) => @shows(timeline, id, pin))
}

// Whether each entry begins where the last one ended, with none left over.
fn Schedule.tiles(self, timeline: Timeline) -> Bool {
  var minute = timeline.start_minute, visited = 0
  while minute < timeline.end_minute {
    entry = @entries.get(minute) else return false
    if entry.end_minute <= minute { return false }
    minute = entry.end_minute
    visited += 1
  }

  minute == timeline.end_minute and visited == @entries.size
}

// Whether one entry gives the pin every minute that it has in the window.
fn Schedule.shows(self, timeline: Timeline, id: Int, pin: Pin) -> Bool {
  start = max(pin.start_minute, timeline.start_minute)
  end = min(pin.end_minute, timeline.end_minute)
  if start >= end { return true }
  entry = @entries.get(start) else return false
  entry.kind == :pin and entry.program_id == some("{id}") and entry.end_minute == end
}
