import keys
import tasks
import server/scenarios { TestClient }
import ./desk {
  add_file, evening, files_of, is_stale, line, new_channel, new_files, pin, signed_in, with_server,
}

with scenarios
with Keys, keys.KeyChecks = desk.fake_keys()

fn channel_with_film(editor: TestClient) -> Text {
  channel = new_channel(editor, "One")
  add_file(editor, new_files(editor, channel), "a.csv", line("Film", "18:00", "21:00"))
  expect editor.post("{channel}/merge", "").status() == 200
  channel
}

test "a pin shows at once, outlasts merges, and gives its minutes back when it's removed" {
  with_server(() => {
    editor = signed_in("admin")
    channel = channel_with_film(editor)
    added = pin(editor, channel, "Flash", "19:00", "19:10")
    expect added.status() == 201
    expect editor.get("{channel}/pins").json_at("items.0") == added.body
    pinned = "18:00 Film (feed), 19:00 Flash (pin), 19:10 Film (feed), 21:00 No listing"
    expect evening(editor, channel) == pinned

    add_file(editor, files_of(channel, 1), "b.csv", line("Short", "19:02", "19:04"))
    _ = editor.post("{channel}/merge", "")
    expect evening(editor, channel) == pinned

    id = added.int_at("id")
    expect editor.delete("{new_channel(editor, "Two")}/pins/{id}").status() == 404
    expect editor.delete("{channel}/pins/{id}").status() == 204
    expect editor.delete("{channel}/pins/{id}").status() == 404
    expect evening(editor, channel)
      == "18:00 Film (feed), 19:02 Short (feed), 19:04 Film (feed), 21:00 No listing"
  })
}

test "removing a pin leaves the others, on its channel and on the rest" {
  with_server(() => {
    editor = signed_in("admin")
    (channel, other) = (new_channel(editor, "One"), new_channel(editor, "Two"))
    expect pin(editor, channel, "First", "18:00", "19:00").status() == 201
    id = pin(editor, channel, "Second", "19:00", "20:00").int_at("id")
    expect pin(editor, channel, "Third", "20:00", "21:00").status() == 201
    expect pin(editor, other, "Second", "19:00", "20:00").status() == 201

    expect editor.delete("{channel}/pins/{id}").status() == 204
    expect editor.get("{channel}/pins").int_at("items.size") == 2
    expect evening(editor, channel)
      == "18:00 First (pin), 19:00 No listing, 20:00 Third (pin), 21:00 No listing"
    expect evening(editor, other) == "00:00 No listing, 19:00 Second (pin), 20:00 No listing"
  })
}

test "pins may touch but not overlap, and can't be empty or past" {
  with_server(() => {
    editor = signed_in("admin")
    channel = new_channel(editor, "One")
    expect pin(editor, channel, "First", "18:00", "19:00").status() == 201
    expect pin(editor, channel, "Clash", "18:59", "20:00").text_at("error") == "pin_overlaps"
    expect pin(editor, channel, "Second", "19:00", "20:00").status() == 201
    expect pin(editor, channel, "Empty", "21:00", "21:00").status() == 400
    expect pin(editor, channel, "", "21:00", "22:00").status() == 400
    past = `{"title":"Past","start":"2027-02-28T23:00:00Z","end":"2027-03-01T00:00:00Z"}`
    expect editor.post("{channel}/pins", past).status() == 400
    expect evening(editor, channel) == "18:00 First (pin), 19:00 Second (pin), 20:00 No listing"
  })
}

// No route can make pins overlap, so this adds one as another program would.
test "a merge that would hide a pin saves nothing, until one of the pins is removed" {
  with_server(() => {
    editor = signed_in("admin")
    channel = channel_with_film(editor)
    id = pin(editor, channel, "Flash", "19:00", "19:10").int_at("id")
    before = evening(editor, channel)
    desk.execute("""
      insert into pin (channel_id, title, start_minute, end_minute)
      select channel_id, 'Clash', start_minute + 5, end_minute + 5 from pin
      """)

    expect editor.post("{channel}/merge", "").status() == 500
    expect evening(editor, channel) == before
    expect editor.delete("{channel}/pins/{id}").status() == 204
    expect evening(editor, channel)
      == "18:00 Film (feed), 19:05 Clash (pin), 19:15 Film (feed), 21:00 No listing"
  })
}

test "when editors pin, upload and merge at once, no pin is lost and no minute is pinned twice" {
  with_server(() => {
    editor = signed_in("admin")
    channel = channel_with_film(editor)
    files = files_of(channel, 1)
    statuses = simulate(only: [], () => tasks.map_index(5, i => match i {
      0 | 1 => pin(editor, channel, "Flash", "19:00", "19:10").status()
      2 => pin(editor, channel, "Tribute", "20:00", "21:00").status()
      3 => desk.upload(editor, files, [("b.csv", line("Quiz", "20:30", "22:00"))]).status()
      else => editor.post("{channel}/merge", "").status()
    }))

    expect statuses[..2].sorted() == [201, 409] and statuses[2..] == [201, 201, 200]
    was_stale = is_stale(editor, channel)
    expect evening(editor, channel)
      == "18:00 Film (feed), 19:00 Flash (pin), 19:10 Film (feed), 20:00 Tribute (pin), "
        + if was_stale { "21:00 No listing" } else { "21:00 Quiz (feed), 22:00 No listing" }
  })
}

test "whatever fails, a pin and its timeline are saved together or not at all" {
  set_time_limit(5m)
  with_server(() => {
    editor = signed_in("admin")
    channel = channel_with_film(editor)
    reply = simulate(() => pin(editor, channel, "Flash", "18:00", "19:00"))
    is_saved = editor.get("{channel}/pins").int_at("items.size") == 1
    expect is_saved or reply.end is not :status(201)
    expect evening(editor, channel)
      == if is_saved {
        "18:00 Flash (pin), 19:00 Film (feed), 21:00 No listing"
      } else {
        "18:00 Film (feed), 21:00 No listing"
      }
  })
}
