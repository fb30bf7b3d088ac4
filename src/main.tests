import keys
import server/access_test { Customer }
import server/scenarios { anonymous }
import ./desk {
  add_file, files_of, line, new_channel, new_editor, new_files, new_source, signed_in, with_server,
}

with scenarios
with Keys, keys.KeyChecks = desk.fake_keys()

fn set_up_editor(name: Str) -> Customer {
  (editor, admin) = (new_editor(name), signed_in("admin"))
  channel = new_channel(editor, name)
  source_id = new_source(editor, channel, name)
  add_file(editor, files_of(channel, source_id), "{name}.csv", line(name, "18:00", "21:00"))
  _ = desk.upload(editor, "{files_of(channel, source_id)}?replace=true", [("more.csv", "")])
  dated = "issued={desk.mon}{desk.period("20:00", "21:00")}"
  _ = desk.upload(editor, "{files_of(channel, source_id)}?{dated}", [("more.csv", "")])
  _ = desk.evening(editor, channel)
  _ = desk.rank(editor, channel, [source_id])
  _ = desk.set_delay(editor, channel, source_id, 60)
  _ = desk.pin(editor, channel, name, "19:00", "19:10")

  added = admin.post("/editors", desk.login_of("{name}-left"))
  removed = signed_in("{name}-left")
  expect admin.delete("/editors/{added.text_at("id")}").status() == 204
  Customer {
    people: [editor],
    staff: [admin],
    staff_only: ["/editors/*"],
    refused: [(removed, "/channels/*"), (anonymous(), "/channels/*")],
  }
}

// This finds each route by itself, including any that's added later. Editors share everything.
test "no route lets in a stranger, or an editor who was removed" {
  set_time_limit(5m)
  access_test.run(with_server, set_up_editor, [:shared("/*")])
}

// The access test can't make an upload work with a query, even if its set-up sends one.
test "neither a stranger nor an editor who was removed can replace or supersede a file" {
  with_server(() => {
    (removed, admin) = (new_editor("ann"), signed_in("admin"))
    channel = new_channel(admin, "One")
    add_file(removed, new_files(admin, channel), "a.csv", line("Film", "18:00", "21:00"))
    expect admin.delete("/editors/{admin.get("/editors").text_at("items.1.id")}").status() == 204

    files = files_of(channel, 1)
    dated = "issued={desk.mon}{desk.period("18:00", "21:00")}"
    for caller in [anonymous(), removed] {
      expect desk.upload(caller, "{files}?replace=true", [("a.csv", "")]).status() == 401
      expect desk.upload(caller, "{files}?{dated}", [("a.csv", "")]).status() == 401
    }

    expect admin.get(files).int_at("items.0.listing_count") == 1
    expect admin.get(files).int_at("items.size") == 1
  })
}

test "text that Postgres can't store is refused" {
  with_server(() => {
    editor = signed_in("admin")
    channel = new_channel(editor, "One")
    expect editor.post("/channels", desk.named("a\u{0}b")).status() == 400
    expect editor.post("{channel}/sources", desk.named("a\u{0}b")).status() == 400
    expect desk.pin(editor, channel, "a\u{0}b", "19:00", "19:10").status() == 400
  })
}
