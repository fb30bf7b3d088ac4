import keys
import sql
import server/db { Schema }
import server/scenarios
import server/test_db
import ./desk { evening, line, mon, period, signed_in }
import ./main

with scenarios
with Keys, keys.KeyChecks = desk.fake_keys()

// A merged channel with Film at 18:00 on 2027-03-02, as it was saved before files had dates.
const undated_rows: Sql = """
  insert into channel (name) values ('One');
  insert into source (channel_id, name, rank) values (1, 'feed', 1);
  insert into schedule_file (source_id, name, listing_count) values (1, 'a.csv', 1);
  insert into listing values (1, 'film', 'Film', 30066840, 30067020);
  insert into timeline values (1, 30064320, 30104640, 0, now());
  insert into timeline_entry values
    (1, 30064320, 30066840, 'no_listing', 'No listing', null, null, null, null),
    (1, 30066840, 30067020, 'feed', 'Film', 'feed', 'film', 30066840, 30067020),
    (1, 30067020, 30104640, 'no_listing', 'No listing', null, null, null, null)
  """

test "a file from before the migrations is undated and undelayed, and keeps its name until it's reissued" {
  steps = Migrations.steps[..11]
  test_db.run(main.main, steps, settings: desk.settings, inserts: [undated_rows], () => {
    editor = signed_in("admin")
    (channel, files) = ("/channels/1", "/channels/1/sources/1/files")
    expect evening(editor, channel) == "18:00 Film (feed), 21:00 No listing"
    expect editor.get("{channel}/sources").int_at("items.0.delay_minutes") == 0
    before = editor.get("{channel}/timeline").json_at("entries")
    expect editor.post("{channel}/merge", "").status() == 200
    expect editor.get("{channel}/timeline").json_at("entries") == before
    expect not before.contains("issued") and not editor.get(files).body.contains("issued")

    news = ("a.csv", line("News", "18:00", "18:30"))
    expect desk.upload(editor, files, [news]).status() == 409
    expect desk.upload(editor, "{files}?issued={mon}{period("18:00", "19:00")}", [news]).status()
      == 201
    expect editor.post("{channel}/merge", "").status() == 200
    expect evening(editor, channel)
      == "18:00 News (feed), 18:30 No listing, 19:00 Film (feed), 21:00 No listing"
  })
}
