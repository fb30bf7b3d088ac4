import keys
import sql
import tasks
import server/db { Schema }
import server/scenarios
import server/test_db
import ./database
import ./desk {
  add_file, delays_of, files_of, line, minute_at, set_delay, signed_in, window_end, window_start,
}
import ./main

with scenarios
with Keys, keys.KeyChecks = desk.fake_keys()

// A channel with two sources, whose first has 99,999 listings that end on 2027-03-02.
fn nearly_full_rows() -> List<Sql> {
  (start, end) = (minute_at("18:00"), minute_at("21:00"))
  [
    "insert into channel (name) values ('One')",
    "insert into timeline values (1, {window_start}, {window_end}, 0, now())",
    "insert into timeline_entry values (1, {window_start}, {window_end}, 'no_listing', 'No listing')",
    "insert into source (channel_id, name, rank) values (1, 'feed', 1), (1, 'local', 2)",
    """
      insert into schedule_file (source_id, name, listing_count, first_start_minute, last_end_minute)
      values (1, 'many.csv', 99999, {start}, {end})
      """,
    "insert into listing select 1, 'film', 'Film', {start}, {end} from generate_series(1, 99999)",
  ]
}

fn with_room_for_one(scene: fn()) {
  steps = database.Migrations.steps
  test_db.run(main.main, steps, settings: desk.settings, inserts: nearly_full_rows(), scene)
}

const last_night: Str = "late,Late,2027-02-28T23:00:00Z,2027-02-28T23:30:00Z\n"

test "the quota of listings goes by their delayed ends" {
  set_time_limit(2m)
  with_room_for_one(() => {
    (editor, channel) = (signed_in("admin"), "/channels/1")
    add_file(editor, files_of(channel, 1), "a.csv", line("News", "18:00", "18:30") + last_night)
    expect set_delay(editor, channel, 1, 30).status() == 200

    revision = editor.get("/channels").int_at("items.0.revision")
    refused = set_delay(editor, channel, 1, 31)
    expect refused.status() == 409 and refused.text_at("error") == "quota"
    expect delays_of(editor, channel) == "feed 30, local 0"
    expect editor.get("/channels").int_at("items.0.revision") == revision

    // An upload counts by its own source's delay, along with the sources that have other delays.
    expect set_delay(editor, channel, 2, 31).status() == 200
    over = desk.upload(editor, files_of(channel, 2), [("b.csv", "{last_night}")])
    expect over.status() == 409 and over.text_at("error") == "quota"
    add_file(editor, files_of(channel, 1), "b.csv", last_night)
  })
}

test "when delays and an upload race for the last of the quota, just one gets it" {
  set_time_limit(5m)
  with_room_for_one(() => {
    (editor, channel) = (signed_in("admin"), "/channels/1")
    for source in [1, 2] {
      add_file(editor, files_of(channel, source), "a.csv", last_night)
    }

    news = ("b.csv", line("News", "18:00", "18:30"))
    statuses = simulate(only: [], () => tasks.map_index(3, i => match i {
      0 | 1 => set_delay(editor, channel, i + 1, 60).status()
      else => desk.upload(editor, files_of(channel, 2), [news]).status()
    }))

    expect delays_of(editor, channel) == match statuses {
      [200, 409, 409] => "feed 60, local 0"
      [409, 200, 409] => "feed 0, local 60"
      [409, 409, 201] => "feed 0, local 0"
      else => "just one of them is saved"
    }
  })
}
