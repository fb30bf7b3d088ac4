import keys
import server/scenarios { TestClient, becomes_true, day, kill, start, wait }
import ./desk { add_file, evening, line, new_channel, new_files, pin, signed_in, with_server }

with scenarios
with Keys, keys.KeyChecks = desk.fake_keys()

const until_night = 17h

// Time passes quickest while the server is off.
fn restart_after(pause: Duration) {
  kill()
  wait(pause)
  start([])
}

fn starts_on(editor: TestClient, channel: Str, date: Str) -> Bool {
  editor.get("{channel}/timeline").text_at("start") == "{date}T00:00:00Z"
}

test "at 02:00 every channel is merged, and its window moves on" {
  with_server(() => {
    editor = signed_in("admin")
    (channel, other) = (new_channel(editor, "One"), new_channel(editor, "Two"))
    add_file(editor, new_files(editor, channel), "a.csv", line("Film", "18:00", "21:00"))

    restart_after(until_night - 2m)
    wait(1m)
    expect starts_on(editor, channel, "2027-03-01")
    expect becomes_true(2m, () => starts_on(editor, channel, "2027-03-02"))
    expect becomes_true(10s, () => starts_on(editor, other, "2027-03-02"))
    expect evening(editor, channel) == "18:00 Film (feed), 21:00 No listing"
    expect editor.get("{channel}/timeline").text_at("end") == "2027-03-30T00:00:00Z"
  })
}

test "missed nights are made up, past pins go, and a pin that the window reaches is shown" {
  with_server(() => {
    editor = signed_in("admin")
    channel = new_channel(editor, "One")
    expect pin(editor, channel, "Flash", "19:00", "19:10").status() == 201
    later = `{"title":"Final","start":"2027-03-30T19:00:00Z","end":"2027-03-30T21:00:00Z"}`
    expect editor.post("{channel}/pins", later).status() == 201
    expect not editor.get("{channel}/timeline").contains("Final")

    restart_after(day * 2)
    expect becomes_true(1m, () => starts_on(editor, channel, "2027-03-03"))
    expect editor.get("{channel}/timeline").text_at("entries.1.title") == "Final"
    expect editor.get("{channel}/pins").int_at("items.size") == 1
  })
}

test "a merge that fails holds up no other, and is tried again after a restart" {
  with_server(() => {
    editor = signed_in("admin")
    (broken, other) = (new_channel(editor, "One"), new_channel(editor, "Two"))
    desk.execute("alter table timeline add constraint broken check (channel_id <> 1) not valid")

    restart_after(until_night)
    expect becomes_true(1m, () => starts_on(editor, other, "2027-03-02"))
    wait(10s)
    expect starts_on(editor, broken, "2027-03-01")
    expect editor.get("{broken}/timeline").text_at("entries.0.start") == "2027-03-01T00:00:00Z"

    kill()
    desk.execute("alter table timeline drop constraint broken")
    start([])
    expect becomes_true(2m, () => starts_on(editor, broken, "2027-03-02"))
  })
}
