// What's saved of one channel's merge, as a plain value. timelines.stet locks, loads and saves it.
import json { Json }
import sql { Row }
import ./merge { Entry, Program }
import ./minutes { Minute, Span }

// `revision` is the channel's, when its sources were read.
pub data Timeline is Row {
  start_minute: Minute,
  end_minute: Minute,
  revision: Int,
  merged_at: Moment,
}

pub type Kind = feed | pin | no_listing
pub Kind is Json
pub Kind is Row

// An entry has its own copy of all that it shows, so it stays as it is until the next merge.
pub data EntryRow is Row {
  end_minute: Minute,
  kind: Kind,
  title: Text,
  source: Text? = none,
  program_id: Text? = none,
  program_start_minute: Minute? = none,
  program_end_minute: Minute? = none,
}

// Entries are keyed by the minute that they start at.
pub data Schedule { timeline: Timeline? = none, entries: Map<Int, EntryRow> = Map() }

pub fn Schedule.remerge(edit self, take listed: List<Program>, revision: Int, now: Moment) {
  window = minutes.window_at(now)
  @entries = Map.of(merge.merge(window, listed), entry => (Int(entry.span.start), row_of(entry)))
  @timeline = Timeline {
    start_minute: window.start,
    end_minute: window.end,
    revision,
    merged_at: now,
  }
}

fn row_of(entry: Entry) -> EntryRow {
  end_minute = entry.span.end
  program = entry.program
    else return EntryRow { end_minute, kind: :no_listing, title: "No listing" }
  EntryRow {
    end_minute,
    kind: if program.origin is :pin { :pin } else { :feed },
    title: program.title,
    source: if program.origin is :feed(_, source) { some(source) } else { none },
    program_id: program.id,
    program_start_minute: program.span.start,
    program_end_minute: program.span.end,
  }
}

// A change that leaves this false isn't saved.
pub fn Schedule.is_valid(self) -> Bool {
  timeline = @timeline else return @entries.is_empty()

  // Each entry has to begin where the last one ended, with none left over.
  var minute = timeline.start_minute, visited = 0
  while minute < timeline.end_minute {
    entry = @entries.get(minute) else return false
    if entry.end_minute <= minute { return false }
    minute = entry.end_minute
    visited += 1
  }

  minute == timeline.end_minute and visited == @entries.size
}
