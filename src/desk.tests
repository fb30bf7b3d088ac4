// Helpers for tests that run the real server beside an empty database, on a simulated network and
// clock. The clock starts just after 09:00 UTC on 2027-03-01.
import json
import keys { FakeKeys }
import multipart
import sql
import time
import server/db { Db, Schema }
import server/scenarios { Reply, TestClient, anonymous, as_user }
import server/test_db
import ./database
import ./main

// The test database accepts any client, so its password is empty.
pub fn fake_keys() -> FakeKeys { FakeKeys.with_keys([("DATABASE_URL", "".bytes)]) }

pub const settings: [Str] = ["ADMIN_NAME=admin", "ADMIN_PASSWORD=admin's password"]

pub fn with_server(scene: fn()) {
  test_db.run(main.main, database.Migrations.steps, settings: settings, scene)
}

// The server's database, as another copy or an operator reaches it. Its transactions may be idle
// for any length of time. The caller writes the `with`, since one here wouldn't reach its closures.
pub fn second_connection() -> db.Database {
  var connection = test_db.of_scene()
  connection.idle_transaction_timeout = none
  connection
}

// Runs a statement without going through the server.
pub fn execute(statement: sql.Statement) {
  with db.Pool = db.new_pool(), Db = second_connection() {
    _ = db.execute(statement) catch e { panic("{e}") }
  }
}

pub fn login_of(name: Str) -> Text {
  json.object().put("name", name).put("password", "{name}'s password").finish()
}

pub fn signed_in(name: Str) -> TestClient {
  as_user(name).with_login(anonymous().post("/login", login_of(name)))
}

pub fn new_editor(name: Str) -> TestClient {
  expect signed_in("admin").post("/editors", login_of(name)).status() == 201
  signed_in(name)
}

pub fn named(name: Str) -> Text { json.object().put("name", name).finish() }

// Returns the items of a list in the reply, each as a reply whose fields can be read.
pub fn items_of(reply: Reply, list: Str = "items") -> List<Reply> {
  List.filled_by(reply.int_at("{list}.size"), i => {
    Reply { end: reply.end, body: reply.json_at("{list}.{i}") }
  })
}

// Gets a list, and returns those fields of each item, as in "feed 0, local 60".
pub fn listed(editor: TestClient, path: Str, fields: [Str]) -> Text {
  items = items_of(editor.get(path))
  items.map(item => fields.map(field => item.text_at(field)).join(" ")).join(", ")
}

// Returns the channel's path.
pub fn new_channel(editor: TestClient, name: Str) -> Text {
  "/channels/{editor.post("/channels", named(name)).int_at("id")}"
}

pub fn new_source(editor: TestClient, channel: Str, name: Str) -> Int {
  editor.post("{channel}/sources", named(name)).int_at("id")
}

pub fn new_delayed_source(editor: TestClient, channel: Str, name: Str, delay: Int) -> Int {
  body = json.object().put("name", name).put("delay_minutes", delay)
  editor.post("{channel}/sources", body.finish()).int_at("id")
}

// The path of a source's files.
pub fn files_of(channel: Str, source_id: Int) -> Text { "{channel}/sources/{source_id}/files" }

// Adds a source, and returns the path of its files.
pub fn new_files(editor: TestClient, channel: Str, source: Str = "feed") -> Text {
  files_of(channel, new_source(editor, channel, source))
}

pub fn set_delay(editor: TestClient, channel: Str, source_id: Int, delay: Int) -> Reply {
  body = json.object().put("delay_minutes", delay)
  editor.put("{channel}/sources/{source_id}/delay", body.finish())
}

// Each source's name and delay, in order of rank.
pub fn delays_of(editor: TestClient, channel: Str) -> Text {
  listed(editor, "{channel}/sources", ["name", "delay_minutes"])
}

pub fn rank(editor: TestClient, channel: Str, source_ids: [Int]) -> Reply {
  editor.put("{channel}/ranking", json.object().put("source_ids", source_ids).finish())
}

// A line of a schedule file, for 2027-03-02. The program's id is its title in lower case.
pub fn line(title: Str, start: Str, end: Str) -> Text {
  "{title.lower_ascii()},{title},2027-03-02T{start}:00Z,2027-03-02T{end}:00Z\n"
}

// The number that the tables store for a time.
pub fn minute_of(text: Str) -> Int {
  (time.parse(text) else panic("{text} isn't a time")).seconds() / 60
}

// The same, for a time on 2027-03-02.
pub fn minute_at(clock: Str) -> Int { minute_of("2027-03-02T{clock}:00Z") }

// The edges of the first window.
pub const window_start = minute_of("2027-03-01T00:00:00Z")
pub const window_end = minute_of("2027-03-29T00:00:00Z")

// Three past issue times, in order.
pub const mon: Str = "2027-02-22T06:00:00Z"
pub const tue: Str = "2027-02-23T06:00:00Z"
pub const wed: Str = "2027-02-24T06:00:00Z"

// The rest of an upload's query, for a period on 2027-03-02.
pub fn period(from: Str, to: Str) -> Text { "&from=2027-03-02T{from}:00Z&to=2027-03-02T{to}:00Z" }

// Each file is a name, and the lines after the header.
pub fn upload(editor: TestClient, path: Str, files: [(Text, Text)]) -> Reply {
  upload_whole(editor, path, files.map(file => (file.0, "id,title,start,end\n{file.1}")))
}

// Each file is a name, and all of its text.
pub fn upload_whole(editor: TestClient, path: Str, files: [(Text, Text)]) -> Reply {
  var parts = List<multipart.Part>()
  for file in files { parts.push(:file("file", file.0, "text/csv", file.1.bytes)) }

  form = multipart.encode(parts) catch e { panic("the form can't be written: {e}") }
  editor.with_header("content-type", form.content_type).call_with_bytes("POST", path, form.body)
}

// Sends a form that `multipart.encode` might not write. Each part is the rest of its
// content-disposition header, and the lines of a schedule file after the first.
pub fn upload_parts(editor: TestClient, path: Str, parts: [(List<u8>, Text)]) -> Reply {
  var body = List<u8>()
  for (disposition, lines) in parts {
    body.extend("--cut\r\ncontent-disposition: form-data; name=\"file\"")
    body.extend(disposition)
    body.extend("\r\n\r\nid,title,start,end\n{lines}\r\n")
  }

  body.extend("--cut--\r\n")
  editor.with_header("content-type", "multipart/form-data; boundary=cut")
    .call_with_bytes("POST", path, body)
}

// Uploads one file, which has to be accepted, and returns what the answer says of it.
pub fn add_file(editor: TestClient, path: Str, name: Str, lines: Str) -> ignorable Reply {
  reply = upload(editor, path, [("{name}", "{lines}")])
  expect reply.status() == 201
  items_of(reply)[0]
}

pub fn is_superseded(file: Reply) -> Bool { json.decode<Bool>(file.json_at("is_superseded")) }

pub fn is_stale(editor: TestClient, channel: Str) -> Bool {
  json.decode<Bool>(editor.get("{channel}/timeline").json_at("is_stale"))
}

// Pins a title on 2027-03-02.
pub fn pin(editor: TestClient, channel: Str, title: Str, start: Str, end: Str) -> Reply {
  body = json.object()
    .put("title", title)
    .put("start", "2027-03-02T{start}:00Z")
    .put("end", "2027-03-02T{end}:00Z")
  editor.post("{channel}/pins", body.finish())
}

// The entries from 18:00 on 2027-03-02 until midnight, each with its start and who won it.
pub fn evening(editor: TestClient, channel: Str) -> Text {
  shown = editor.get("{channel}/timeline?from=2027-03-02T18:00:00Z&to=2027-03-03T00:00:00Z")
  items_of(shown, "entries")
    .map(entry => {
      winner = match entry.text_at("kind") {
        "feed" => " ({entry.text_at("source")})"
        "pin" => " (pin)"
        else => ""
      }

      "{entry.text_at("start")[11..16]} {entry.text_at("title")}{winner}"
    })
    .join(", ")
}

pub table day_of(issued: Str) -> Str {
  desk.mon => "Mon"
  desk.tue => "Tue"
  desk.wed => "Wed"
  else     => issued
}

// Merges, and returns all but the filler. A piece is followed by its whole program's times.
pub fn merged(editor: TestClient, channel: Str) -> Text {
  expect editor.post("{channel}/merge", "").status() == 200
  var shown = List<Text>()
  for entry in items_of(editor.get("{channel}/timeline"), "entries") {
    if entry.text_at("kind") == "no_listing" { continue }

    times =
      ["start", "end", "program_start", "program_end"].map(name => "{entry.text_at(name)[11..16]}")
    var text = "{entry.text_at("title")} {times[0]}-{times[1]}"
    if times[..2] != times[2..] { text.add(" of {times[2]}-{times[3]}") }
    if entry.body.contains(`"issued"`) { text.add(" {day_of(entry.text_at("issued"))}") }

    shown.push(text)
  }

  shown.join(", ")
}
