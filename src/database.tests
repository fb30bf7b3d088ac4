import keys
import sql
import server/db { Schema }
import server/scenarios
import server/test_db
import ./desk {
  evening, files_of, is_superseded, items_of, line, minute_at, minute_of, mon, period, signed_in,
  window_end, window_start,
}
import ./main

with scenarios
with Keys, keys.KeyChecks = desk.fake_keys()

// The migrations of the last build that didn't have the column.
fn steps_before_adding(column: Str) -> List<db.Step> {
  steps = Migrations.steps
  at = steps.find_where(
    step => step.statement().with_placeholders().contains("add column {column} ")
  ) else panic("no migration adds {column}")
  copy steps[..at]
}

// A merged channel with Film at 18:00 on 2027-03-02, as it was saved before files had dates.
fn undated_rows() -> List<Sql> {
  (start, end) = (minute_at("18:00"), minute_at("21:00"))
  [
    "insert into channel (name) values ('One')",
    "insert into source (channel_id, name, rank) values (1, 'feed', 1)",
    "insert into schedule_file (source_id, name, listing_count) values (1, 'a.csv', 1)",
    "insert into listing values (1, 'film', 'Film', {start}, {end})",
    "insert into timeline values (1, {window_start}, {window_end}, 0, now())",
    """
      insert into timeline_entry values
        (1, {window_start}, {start}, 'no_listing', 'No listing', null, null, null, null),
        (1, {start}, {end}, 'feed', 'Film', 'feed', 'film', {start}, {end}),
        (1, {end}, {window_end}, 'no_listing', 'No listing', null, null, null, null)
      """,
  ]
}

test "a file from before the migrations is undated and undelayed, and keeps its name until it's reissued" {
  steps = steps_before_adding("issued_minute")
  test_db.run(main.main, steps, settings: desk.settings, inserts: undated_rows(), () => {
    editor = signed_in("admin")
    channel = "/channels/1"
    files = files_of(channel, 1)
    expect evening(editor, channel) == "18:00 Film (feed), 21:00 No listing"
    expect editor.get("{channel}/sources").int_at("items.0.delay_minutes") == 0
    before = editor.get("{channel}/timeline").json_at("entries")
    expect editor.post("{channel}/merge", "").status() == 200
    expect editor.get("{channel}/timeline").json_at("entries") == before
    expect not before.contains("issued") and not editor.get(files).body.contains("issued")

    news = ("a.csv", line("News", "18:00", "18:30"))
    expect desk.upload(editor, files, [news]).status() == 409
    expect desk.upload(editor, "{files}?issued={mon}{period("18:00", "19:00")}", [news]).status()
      == 201
    expect editor.post("{channel}/merge", "").status() == 200
    expect evening(editor, channel)
      == "18:00 News (feed), 18:30 No listing, 19:00 Film (feed), 21:00 No listing"
  })
}

// Files that an earlier build saved, on 2027-03-02. The dated one lists News at 18:00 for a year,
// and the others are undated. Today, only the last would be accepted.
fn lax_rows() -> List<Sql> {
  (midnight, next_year) = (minute_at("00:00"), minute_of("2028-03-01T18:00:00Z"))
  [
    "insert into channel (name) values ('One')",
    "insert into source (channel_id, name, rank) values (1, 'feed', 1)",
    """
      insert into schedule_file (source_id, name, listing_count, issued_minute, from_minute, to_minute)
      values
        (1, 'year.csv', 1, {minute_of(mon)}, {midnight}, {next_year}),
        (1, 'a"b.csv', 2, null, null, null),
        (1, 'a\\b.csv', 2, null, null, null),
        (1, 'empty.csv', 0, null, null, null)
      """,
    """
      insert into listing values
        (1, 'news', 'News', {minute_at("18:00")}, {next_year}),
        (2, 'quiz', 'Quiz', {minute_at("18:30")}, {minute_at("19:30")}),
        (2, 'talk', 'Talk', {midnight}, {minute_at("00:30")}),
        (3, 'film', 'Film', {minute_at("18:30")}, {minute_at("19:30")}),
        (3, 'late', 'Late' || chr(10) || '2026-03-01', {midnight - 1}, {minute_at("00:30")})
      """,
  ]
}

test "files that an earlier build saved say whether they're superseded, merge and can be removed" {
  steps = steps_before_adding("first_start_minute")
  test_db.run(main.main, steps, settings: desk.settings, inserts: lax_rows(), () => {
    editor = signed_in("admin")
    channel = "/channels/1"
    files = files_of(channel, 1)
    expect items_of(editor.get(files)).map(file => is_superseded(file))
      == [false, true, false, false]

    shown = "Late\n2026-03-01 23:59-00:00 of 23:59-00:30, News 18:00-00:00 of 18:00-18:00 Mon"
    expect desk.merged(editor, channel) == shown
    expect editor.delete("{files}/2").status() == 204
    expect desk.merged(editor, channel) == shown
    for id in [1, 3, 4] { expect editor.delete("{files}/{id}").status() == 204 }
    expect desk.merged(editor, channel) == ""
  })
}
