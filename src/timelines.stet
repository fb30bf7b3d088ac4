// Each channel's merged timeline: rewriting it, and showing it.
import error
import json { Json }
import sql { Row }
import server/db { Tx }
import server/db_group
import server/http { SignedIn }
import server/row
import server/tables
import server/verbs { Verbs }
import ./channels { Locked }
import ./merge_input
import ./minutes { Minute, Time }
import ./schedule { EntryRow, Kind, PinChange, Schedule, Timeline }
import ./stalls

// For a route that merges, or that reads a whole timeline. They allow for a channel at its quota.
pub const limits = http.Options { cpu: 20s, memory: 1 << 30, time_limit: stalls.max_change_time }

// No statement can write these tables. Only `edit_and_remerge` does, through its group.
type Timelines {}

Timelines is tables.Unowned {
  name = "timeline"
  Public = StoredTimeline
}

type Entries {}

Entries is tables.Unowned {
  name = "timeline_entry"
  Public = StoredEntry
}

pub fn add_routes(edit router: http.Router<Text>) {
  router.with(limits, group => {
    group.write("POST /channels/:channel_id/merge", merge_now)
    group.query("GET /channels/:channel_id/timeline", show_timeline)
  })
}

// ## Rewriting

fn tables_of(edit saved: Schedule, edit group: db_group.Tables) {
  group.row("timeline (channel_id)", edit saved.timeline)
  group.rows("timeline_entry (channel_id, start_minute)", edit saved.entries)
  group.rows("pin (channel_id, id)", edit saved.pins)
}

// The one way to write a timeline or its pins.
pub fn edit_and_remerge(edit tx: Tx, channel: Locked, change: PinChange?) -> Schedule {
  // It makes the change that it was given, and merges all that it fetched for today's window.
  claim before Schedule.update(_, made, span, programs, dated, _, moment) {
    made == change
      and Clock.now returned moment
      and span == minutes.window_at(moment)
      and any merge_input.programs_in(_, of_channel, in_span) returned fetched {
        of_channel.id == channel.id and in_span == span and fetched == programs
      }
      and any merge_input.issues_in(_, of_channel, in_span) returned fetched {
        of_channel.id == channel.id and in_span == span and fetched == dated
      }
  }

  now = Clock.now()
  window = minutes.window_at(now)
  listed = merge_input.programs_in(edit tx, channel, window)
  issues = merge_input.issues_in(edit tx, channel, window)
  key = db_group.key(["{channel.id}"])
  (_, saved) = db_group.update(edit tx, key, Schedule {}, tables_of, Schedule.is_valid, current => {
    // Nothing else edits what's saved, so `update`'s claims hold of it.
    claim before Schedule.update(loaded, _, _, _, _, _, _) { identical(loaded, old current) }
    claim if succeeds {
      any Schedule.update(left, _, _, _, _, _, _) returned _ { identical(left, current) }
    }

    current.update(change, window, listed, issues, channel.revision, now)
  })

  saved
}

pub fn remerge(edit tx: Tx, channel: Locked) -> Schedule {
  claim before edit_and_remerge(_, _, change) { change is none }

  edit_and_remerge(edit tx, channel, none)
}

data Summary is Json { entry_count: Int, no_listing_minutes: Int }

fn merge_now(_: SignedIn<Text>, channel_id: Int) -> Summary {
  saved = channels.change(channel_id, (tx, channel) => remerge(edit tx, channel))
  var no_listing_minutes = 0
  for start, entry in saved.entries {
    if entry.kind == :no_listing { no_listing_minutes += entry.end_minute - start }
  }

  Summary { entry_count: saved.entries.size, no_listing_minutes }
}

// ## Showing

data StoredTimeline is Row { channel_id: Int, rest: Timeline }
data StoredEntry is Row { channel_id: Int, start_minute: Minute, rest: EntryRow }

data EntryView is Json {
  start: Time,
  end: Time,
  kind: Kind,
  title: Text,
  source: Text?,
  program_id: Text?,
  program_start: Time?,
  program_end: Time?,
  issued: Time?,
}

fn StoredEntry.view(self) -> EntryView {
  EntryView {
    start: Time { minute: @start_minute },
    end: Time { minute: @rest.end_minute },
    kind: @rest.kind,
    title: @rest.title,
    source: @rest.source,
    program_id: @rest.program_id,
    program_start: @rest.program_start_minute.map(minute => Time { minute }),
    program_end: @rest.program_end_minute.map(end => Time.of_end(end)),
    issued: @rest.issued_minute.map(minute => Time { minute }),
  }
}

data Period is http.Query { from: Time? = none, to: Time? = none }

// It's stale if the sources, their ranking, delays or files have changed since it was merged.
data TimelineView is Json {
  start: Time,
  end: Time,
  merged_at: Moment,
  is_stale: Bool,
  entries: List<EntryView>,
}

// Shows the whole of each entry that has a minute in the period.
fn show_timeline(_: SignedIn<Text>, edit tx: Tx, channel_id: Int, period: Period) -> TimelineView {
  if period.from is some(from) and period.to is some(to) and to.minute <= from.minute {
    fail error.bad_request("to: must be after from")
  }

  channel = channels.find(edit tx, channel_id)
  timeline = row.required(
    tx.one<Timeline>("select * from {Timelines.readable()} where channel_id = {channel.id}")
  )
  first = period.from?.minute else timeline.start_minute
  end = period.to?.minute else timeline.end_minute
  entries = tx.all<StoredEntry>("""
    select * from {Entries.readable()}
    where channel_id = {channel.id} and end_minute > {first} and start_minute < {end}
    order by start_minute
    """)

  TimelineView {
    start: Time { minute: timeline.start_minute },
    end: Time { minute: timeline.end_minute },
    merged_at: timeline.merged_at,
    is_stale: timeline.revision != channel.revision,
    entries: entries.map(entry => entry.view()),
  }
}
