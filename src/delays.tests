// Sources that are shown later than their files say, as on a +1 channel.
import keys
import tasks
import server/scenarios { anonymous }
import ./desk {
  add_file, delays_of, files_of, is_stale, line, merged, mon, new_channel, new_delayed_source,
  new_source, period, set_delay, signed_in, tue, with_server,
}

with scenarios
with Keys, keys.KeyChecks = desk.fake_keys()

test "a delay shows at the next merge, moves no pin, and can be set back to 0" {
  with_server(() => {
    editor = signed_in("admin")
    channel = new_channel(editor, "One")
    feed = new_source(editor, channel, "feed")
    expect delays_of(editor, channel) == "feed 0"
    add_file(
      editor,
      files_of(channel, feed),
      "a.csv",
      line("News", "18:00", "18:30") + line("Film", "18:30", "21:00"),
    )
    expect merged(editor, channel) == "News 18:00-18:30, Film 18:30-21:00"
    before = editor.get("{channel}/timeline").json_at("entries")

    reply = set_delay(editor, channel, feed, 60)
    expect reply.status() == 200
    expect reply.body == `{"id":1,"name":"feed","rank":1,"delay_minutes":60}`
    expect is_stale(editor, channel)
    expect editor.get("{channel}/timeline").json_at("entries") == before
    expect merged(editor, channel) == "News 19:00-19:30, Film 19:30-22:00"

    expect desk.pin(editor, channel, "Flash", "20:00", "20:15").status() == 201
    expect set_delay(editor, channel, feed, 30).status() == 200
    expect merged(editor, channel)
      == "News 18:30-19:00, Film 19:00-20:00 of 19:00-21:30, Flash 20:00-20:15, "
        + "Film 20:15-21:30 of 19:00-21:30"
    expect set_delay(editor, channel, feed, 0).status() == 200
    expect merged(editor, channel)
      == "News 18:00-18:30, Film 18:30-20:00 of 18:30-21:00, Flash 20:00-20:15, "
        + "Film 20:15-21:00 of 18:30-21:00"
  })
}

test "a delay moves its own source alone, and stays with it through a ranking" {
  with_server(() => {
    editor = signed_in("admin")
    channel = new_channel(editor, "One")
    local = new_source(editor, channel, "local")
    add_file(editor, files_of(channel, local), "a.csv", line("Weather", "19:00", "19:10"))
    feed = new_delayed_source(editor, channel, "feed", 60)
    add_file(editor, files_of(channel, feed), "a.csv", line("Film", "18:00", "20:00"))
    expect merged(editor, channel) == "Weather 19:00-19:10, Film 19:10-21:00 of 19:00-21:00"
    expect delays_of(editor, channel) == "local 0, feed 60"

    expect desk.rank(editor, channel, [feed, local]).int_at("items.0.delay_minutes") == 60
    expect delays_of(editor, channel) == "feed 60, local 0"
    expect merged(editor, channel) == "Film 19:00-21:00"
  })
}

test "a delay brings yesterday's listings into the window, and takes the last ones out" {
  with_server(() => {
    editor = signed_in("admin")
    channel = new_channel(editor, "One")
    lines = """
      late,Late,2027-02-28T23:00:00Z,2027-02-28T23:30:00Z
      night,Night,2027-02-28T23:30:00Z,2027-03-01T00:30:00Z
      last,Last,2027-03-28T22:30:00Z,2027-03-28T23:30:00Z
      after,After,2027-03-28T23:30:00Z,2027-03-28T23:45:00Z
      """
    feed = new_delayed_source(editor, channel, "feed", 60)
    add_file(editor, files_of(channel, feed), "a.csv", lines)
    expect merged(editor, channel)
      == "Late 00:00-00:30, Night 00:30-01:30, Last 23:30-00:00 of 23:30-00:30"

    shown = editor.get("{channel}/timeline")
    expect shown.text_at("entries.0.start") == "2027-03-01T00:00:00Z"
    expect shown.text_at("entries.3.end") == "2027-03-29T00:00:00Z"
  })
}

test "a program that's delayed past the year 9999 shows that year's last minute as its end" {
  with_server(() => {
    editor = signed_in("admin")
    channel = new_channel(editor, "One")
    feed = new_delayed_source(editor, channel, "feed", 60)
    add_file(
      editor,
      files_of(channel, feed),
      "a.csv",
      "Closed,Closed,2027-03-02T18:00:00Z,9999-12-31T23:30:00Z",
    )

    // These change nothing. Away ends later, so it loses in spite of its lesser id.
    if each(false, true) {
      lines = """
        Away,Away,2027-03-02T18:00:00Z,9999-12-31T23:59:00Z
        Never,Never,9999-12-31T23:30:00Z,9999-12-31T23:59:00Z
        """
      add_file(editor, files_of(channel, feed), "b.csv", lines)
    }

    expect editor.post("{channel}/merge", "").int_at("entry_count") == 2
    expect editor.get("{channel}/timeline").json_at("entries.1")
      == `{"start":"2027-03-02T19:00:00Z","end":"2027-03-29T00:00:00Z","kind":"feed","title":"Closed",`
        + `"source":"feed","program_id":"Closed","program_start":"2027-03-02T19:00:00Z",`
        + `"program_end":"9999-12-31T23:59:00Z"}`
  })
}

test "a reissue supersedes the same programs as on the parent, and files keep their own times" {
  with_server(() => {
    editor = signed_in("admin")
    channel = new_channel(editor, "One")
    files = files_of(channel, new_delayed_source(editor, channel, "feed", 60))
    first = line("News", "18:00", "19:00") + line("Film", "19:00", "21:00")
    add_file(editor, "{files}?issued={mon}", "a.csv", first)

    reissue = "{files}?issued={tue}{period("19:00", "21:00")}"
    expect desk.upload(editor, reissue, [("a.csv", line("Quiz", "18:00", "19:00"))]).status() == 400
    add_file(editor, reissue, "a.csv", line("Quiz", "19:00", "20:00"))
    expect merged(editor, channel) == "News 19:00-20:00 Mon, Quiz 20:00-21:00 Tue"
    expect editor.get(files).text_at("items.1.from") == "2027-03-02T19:00:00Z"
    expect editor.get(files).text_at("items.1.to") == "2027-03-02T21:00:00Z"
  })
}

test "an issue whose period ended yesterday still cancels what a delay brings into the window" {
  with_server(() => {
    editor = signed_in("admin")
    channel = new_channel(editor, "One")
    feed = new_delayed_source(editor, channel, "feed", 60)
    add_file(
      editor,
      files_of(channel, feed),
      "a.csv",
      "night,Night,2027-02-28T23:00:00Z,2027-03-01T00:30:00Z",
    )
    query = "issued={mon}&from=2027-02-28T23:00:00Z&to=2027-02-28T23:30:00Z"
    add_file(editor, "{files_of(channel, feed)}?{query}", "a.csv", "")
    expect merged(editor, channel) == "Night 00:30-01:30 of 00:00-01:30"
  })
}

const faulty_delays: List<Text> = ["-1", "1441", "1.5", `"60"`, "null", "true", "[60]", "1e30"]

test "a new source's delay has to be a whole number from 0 to 1,440" {
  with_server(() => {
    editor = signed_in("admin")
    channel = new_channel(editor, "One")
    for delay in faulty_delays {
      body = `{"name":"feed","delay_minutes":` + delay + "}"
      expect (delay, editor.post("{channel}/sources", body).status()) == (delay, 400)
    }

    expect delays_of(editor, channel) == ""
    expect not is_stale(editor, channel)
    expect editor.post("{channel}/sources", `{"name":"feed","delay_minutes":1440}`).body
      == `{"id":1,"name":"feed","rank":1,"delay_minutes":1440}`
  })
}

test "a change of delay that's faulty, misdirected or from a stranger saves nothing" {
  with_server(() => {
    editor = signed_in("admin")
    (channel, other) = (new_channel(editor, "One"), new_channel(editor, "Two"))
    feed = new_delayed_source(editor, channel, "feed", 5)
    for each_channel in [channel, other] { _ = merged(editor, each_channel) }

    for body in faulty_delays.map(delay => `{"delay_minutes":` + delay + "}") + [`{}`] {
      expect (body, editor.put("{channel}/sources/{feed}/delay", body).status()) == (body, 400)
    }

    expect set_delay(editor, other, feed, 60).status() == 404
    expect set_delay(anonymous(), channel, feed, 60).status() == 401
    expect delays_of(editor, channel) == "feed 5"
    expect not is_stale(editor, channel) and not is_stale(editor, other)
    expect set_delay(editor, channel, feed, 1_440).status() == 200
    expect delays_of(editor, channel) == "feed 1440"
  })
}

test "a merge that races a change of delay shows all of it, or is left stale" {
  with_server(() => {
    editor = signed_in("admin")
    channel = new_channel(editor, "One")
    feed = new_source(editor, channel, "feed")
    add_file(editor, files_of(channel, feed), "a.csv", line("Film", "18:00", "21:00"))
    cancellation = "{files_of(channel, feed)}?issued={mon}{period("20:00", "21:00")}"
    add_file(editor, cancellation, "a.csv", "")
    (delayed, merge) = simulate(
      only: [],
      () => tasks.all(
        () => set_delay(editor, channel, feed, 60),
        () => editor.post("{channel}/merge", ""),
      ),
    )

    expect delayed.status() == 200 and merge.status() == 200
    expect desk.evening(editor, channel)
      == if is_stale(editor, channel) {
        "18:00 Film (feed), 20:00 No listing"
      } else {
        "00:00 No listing, 19:00 Film (feed), 21:00 No listing"
      }
  })
}
