import keys
import server/scenarios
import ./desk {
  add_file, evening, files_of, is_stale, line, new_channel, new_files, new_source, signed_in,
  with_server,
}

with scenarios
with Keys, keys.KeyChecks = desk.fake_keys()

test "a new channel's timeline is four weeks of filler" {
  with_server(() => {
    editor = signed_in("admin")
    shown = editor.get("{new_channel(editor, "One")}/timeline")
    expect shown.text_at("start") == "2027-03-01T00:00:00Z"
    expect shown.text_at("end") == "2027-03-29T00:00:00Z"
    expect shown.json_at("entries")
      == `[{"start":"2027-03-01T00:00:00Z","end":"2027-03-29T00:00:00Z","kind":"no_listing","title":"No listing"}]`
    expect editor.get("/channels/99/timeline").status() == 404
    expect editor.post("/channels/99/merge", "").status() == 404
  })
}

test "a merge splits a program around a higher source, and follows a new ranking" {
  with_server(() => {
    editor = signed_in("admin")
    (channel, other) = (new_channel(editor, "One"), new_channel(editor, "Two"))
    (sports, feed) = (new_source(editor, channel, "sports"), new_source(editor, channel, "feed"))
    add_file(editor, files_of(channel, feed), "a.csv", line("Film", "18:00", "21:00"))
    add_file(editor, files_of(channel, sports), "a.csv", line("Match", "19:00", "20:00"))
    add_file(editor, new_files(editor, other), "a.csv", line("Quiz", "18:00", "23:00"))

    expect editor.post("{channel}/merge", "").body == `{"entry_count":5,"no_listing_minutes":40140}`
    expect evening(editor, channel)
      == "18:00 Film (feed), 19:00 Match (sports), 20:00 Film (feed), 21:00 No listing"
    one_minute = editor.get("{channel}/timeline?from=2027-03-02T20:00:00Z&to=2027-03-02T20:01:00Z")
    expect one_minute.json_at("entries")
      == `[{"start":"2027-03-02T20:00:00Z","end":"2027-03-02T21:00:00Z","kind":"feed","title":"Film",`
        + `"source":"feed","program_id":"film","program_start":"2027-03-02T18:00:00Z",`
        + `"program_end":"2027-03-02T21:00:00Z"}]`
    backward = editor.get("{channel}/timeline?from=2027-03-02T20:00:00Z&to=2027-03-02T19:00:00Z")
    expect backward.status() == 400

    _ = desk.rank(editor, channel, [feed, sports])
    _ = editor.post("{channel}/merge", "")
    expect evening(editor, channel) == "18:00 Film (feed), 21:00 No listing"
  })
}

test "each of several sources beats all those below it, whatever else favors them" {
  with_server(() => {
    editor = signed_in("admin")
    channel = new_channel(editor, "One")

    // A lower source's program starts later, which would win it a tie in rank.
    for rank in 1..=5 {
      source = new_source(editor, channel, "rank {rank}")
      add_file(editor, files_of(channel, source), "a.csv", line("Film", "18:0{rank}", "19:0{rank}"))
    }

    _ = editor.post("{channel}/merge", "")
    expect evening(editor, channel)
      == "00:00 No listing, 18:01 Film (rank 1), 19:01 Film (rank 2), 19:02 Film (rank 3), "
        + "19:03 Film (rank 4), 19:04 Film (rank 5), 19:05 No listing"
  })
}

test "programs that cross the window's edges are cut there" {
  with_server(() => {
    editor = signed_in("admin")
    channel = new_channel(editor, "One")
    add_file(
      editor,
      new_files(editor, channel),
      "a.csv",
      """
          a,Early,2027-02-28T23:00:00Z,2027-03-01T01:01:00+01:00
          b,Late,2027-03-28T23:59:00Z,9999-12-31T23:59:00Z
          """,
    )

    expect editor.post("{channel}/merge", "").body == `{"entry_count":3,"no_listing_minutes":40318}`
    shown = editor.get("{channel}/timeline")
    expect shown.text_at("entries.2.end") == "2027-03-29T00:00:00Z"

    // The pieces still name the whole programs' times.
    expect shown.text_at("entries.0.program_start") == "2027-02-28T23:00:00Z"
    expect shown.text_at("entries.2.program_end") == "9999-12-31T23:59:00Z"
  })
}

test "the order of uploads doesn't matter, even where one source's files disagree" {
  with_server(() => {
    editor = signed_in("admin")
    files = [("a.csv", line("Quiz", "18:00", "20:00")), ("b.csv", line("Film", "18:00", "20:00"))]
    shown = [files.sorted(), files.reversed()].map(order => {
      channel = new_channel(editor, order[0].0)
      feed = new_source(editor, channel, "feed")
      for (name, lines) in order { add_file(editor, files_of(channel, feed), name, lines) }
      _ = editor.post("{channel}/merge", "")
      editor.get("{channel}/timeline").json_at("entries")
    })

    expect shown[0] == shown[1] and shown[0].contains("Film")
  })
}

test "each change to the sources leaves the timeline stale until the next merge" {
  with_server(() => {
    editor = signed_in("admin")
    channel = new_channel(editor, "One")
    for step in 0..5 {
      before = evening(editor, channel)
      match step {
        0 => _ = new_source(editor, channel, "feed")
        1 => add_file(editor, files_of(channel, 1), "a.csv", line("Film", "18:00", "21:00"))
        2 => _ = desk.rank(editor, channel, [1])
        3 => _ = editor.delete("{files_of(channel, 1)}/1")
        else => _ = editor.delete("{channel}/sources/1")
      }

      expect is_stale(editor, channel)
      expect evening(editor, channel) == before
      _ = editor.post("{channel}/merge", "")
      expect not is_stale(editor, channel)
    }
  })
}

test "a timeline can be asked for with only from, or only to" {
  with_server(() => {
    editor = signed_in("admin")
    channel = new_channel(editor, "One")
    lines = line("News", "18:00", "19:00") + line("Film", "19:00", "21:00")
    add_file(editor, new_files(editor, channel), "a.csv", lines)
    expect editor.post("{channel}/merge", "").status() == 200
    (start, seven, end) = ("2027-03-01T00:00:00Z", "2027-03-02T19:00:00Z", "2027-03-29T00:00:00Z")

    later = editor.get("{channel}/timeline?from={seven}")
    expect later.int_at("entries.size") == 2 and later.text_at("entries.0.title") == "Film"
    expect later.text_at("entries.1.kind") == "no_listing" and later.text_at("entries.1.end") == end

    earlier = editor.get("{channel}/timeline?to={seven}")
    expect earlier.int_at("entries.size") == 2 and earlier.text_at("entries.1.title") == "News"
    expect earlier.text_at("entries.0.kind") == "no_listing"
    expect earlier.text_at("entries.0.start") == start

    for query in ["from={end}", "to={start}"] {
      outside = editor.get("{channel}/timeline?{query}")
      expect outside.status() == 200 and outside.int_at("entries.size") == 0
    }

    refused = editor.get("{channel}/timeline?from={seven}&to={seven}")
    expect refused.status() == 400 and refused.text_at("message") == "to: must be after from"
  })
}
