import keys
import tasks
import server/scenarios { TestClient }
import server/test_db
import ./desk {
  add_file, evening, files_of, is_stale, line, mon, new_channel, new_files, new_source, period,
  signed_in, tue, with_server,
}

with scenarios
with Keys, keys.KeyChecks = desk.fake_keys()

test "files are uploaded, replaced only on request, and removed" {
  with_server(() => {
    editor = signed_in("admin")
    files = new_files(editor, new_channel(editor, "One"))
    (news, film) = (line("News", "18:00", "19:00"), line("Film", "19:00", "21:00"))
    expect desk.upload(editor, files, [("a.csv", news), ("b.csv", news + film)]).status() == 201
    expect editor.get(files).int_at("items.1.listing_count") == 2

    expect desk.upload(editor, files, [("b.csv", film)]).status() == 409
    replaced = desk.upload(editor, "{files}?replace=true", [("b.csv", film)])
    expect replaced.int_at("items.0.listing_count") == 1
    expect test_db.rows("select title from listing order by title")
      == [[some("Film")], [some("News")]]

    expect editor.delete("{files}/{replaced.int_at("items.0.id")}").status() == 204
    expect editor.get(files).int_at("items.size") == 1
    expect test_db.rows("select title from listing") == [[some("News")]]
  })
}

test "replacing a file leaves those of the same name in other sources and channels" {
  with_server(() => {
    editor = signed_in("admin")
    (channel, other) = (new_channel(editor, "One"), new_channel(editor, "Two"))
    (feed, sports) = (new_source(editor, channel, "feed"), new_source(editor, channel, "sports"))
    foreign = new_source(editor, other, "feed")
    add_file(editor, files_of(channel, feed), "a.csv", line("News", "18:00", "19:00"))
    add_file(editor, files_of(channel, sports), "a.csv", line("Match", "19:00", "20:00"))
    add_file(editor, files_of(other, foreign), "a.csv", line("Quiz", "18:00", "19:00"))

    path = "{files_of(channel, feed)}?replace=true"
    add_file(editor, path, "a.csv", line("Film", "18:00", "18:30"))
    for merged in [channel, other] { expect editor.post("{merged}/merge", "").status() == 200 }
    expect evening(editor, channel)
      == "18:00 Film (feed), 18:30 No listing, 19:00 Match (sports), 20:00 No listing"
    expect evening(editor, other) == "18:00 Quiz (feed), 19:00 No listing"
  })
}

test "a dated file shows its issue time and its own period, and an undated one shows neither" {
  with_server(() => {
    editor = signed_in("admin")
    files = new_files(editor, new_channel(editor, "One"))
    (news, film) = (line("News", "18:00", "19:00"), line("Film", "20:15", "21:45"))
    replies = [
      desk.upload(editor, "{files}?issued={mon}", [("a.csv", film + news), ("b.csv", news)]),
      desk.upload(editor, "{files}?issued={mon}{period("18:59", "20:16")}", [
        ("c.csv", news),
        ("d.csv", film),
        ("e.csv", ""),
      ]),
      desk.upload(editor, files, [("f.csv", news)]),
    ]

    listed = editor.get(files)
    periods = List.filled_by(5, i => {
      expect listed.text_at("items.{i}.issued") == mon
      "{listed.text_at("items.{i}.from")[11..16]}-{listed.text_at("items.{i}.to")[11..16]}"
    })

    expect periods.join(" ") == "18:00-21:45 18:00-19:00 18:00-20:16 18:59-21:45 18:59-20:16"
    expect not replies[2].body.contains(each(`"issued"`, `"from"`, `"to"`))
    expect replies.map(reply => reply.json_at("items.0"))
      == [0, 2, 5].map(i => listed.json_at("items.{i}"))
  })
}

test "a name is taken, and a file is replaced, only within one issue time" {
  with_server(() => {
    editor = signed_in("admin")
    files = new_files(editor, new_channel(editor, "One"))
    queries: List<Text> = ["", "issued={mon}", "issued={tue}"]
    for query in queries {
      file = ("a.csv", line("News", "18:00", "19:00"))
      expect desk.upload(editor, "{files}?{query}", [file]).status() == 201
      expect desk.upload(editor, "{files}?{query}", [file]).text_at("error") == "name_taken"
    }

    replaced = each(0..3)
    file = ("a.csv", line("Film", "18:00", "19:00"))
    expect desk.upload(editor, "{files}?replace=true&{queries[replaced]}", [file]).status() == 201
    titles = test_db.rows("""
      select title from listing join schedule_file on id = file_id order by issued_minute nulls first
      """)
    expect titles.size == 3
    for at, title in titles {
      expect title == [some(if at == replaced { "Film" } else { "News" })]
    }
  })
}

test "a file is reached only through its own channel and source" {
  with_server(() => {
    editor = signed_in("admin")
    (channel, other) = (new_channel(editor, "One"), new_channel(editor, "Two"))
    (feed, sports) = (new_source(editor, channel, "feed"), new_source(editor, channel, "sports"))
    id = add_file(editor, files_of(channel, feed), "a.csv", "").int_at("id")
    expect desk.upload(editor, files_of(other, feed), [("b.csv", "")]).status() == 404
    expect editor.get(files_of(other, feed)).status() == 404
    expect editor.delete("{files_of(other, feed)}/{id}").status() == 404
    expect editor.delete("{files_of(channel, sports)}/{id}").status() == 404
  })
}

fn channel_with_two_files(editor: TestClient) -> Text {
  channel = new_channel(editor, "One")
  files = new_files(editor, channel)
  (news, film) = (line("News", "18:00", "19:00"), line("Film", "19:00", "21:00"))
  expect desk.upload(editor, files, [("a.csv", news), ("b.csv", film)]).status() == 201
  expect editor.post("{channel}/merge", "").status() == 200
  channel
}

test "whatever fails, an upload that replaces files is saved whole or not at all" {
  set_time_limit(5m)
  with_server(() => {
    editor = signed_in("admin")
    channel = channel_with_two_files(editor)
    quiz_and_talk = line("Quiz", "18:00", "18:30") + line("Talk", "18:30", "19:00")
    reply = simulate(() => desk.upload(editor, "{files_of(channel, 1)}?replace=true", [
      ("a.csv", quiz_and_talk),
      ("b.csv", line("Match", "19:00", "20:00")),
    ]))

    // The mark of staleness is saved with the files.
    is_saved = is_stale(editor, channel)
    expect is_saved or reply.end is not :status(201)
    expect not is_saved or reply.end is not :status(400..=499)
    expect editor.post("{channel}/merge", "").status() == 200
    counts = desk.listed(editor, files_of(channel, 1), ["name", "listing_count"])
    if is_saved {
      expect counts == "a.csv 2, b.csv 1"
      expect evening(editor, channel)
        == "18:00 Quiz (feed), 18:30 Talk (feed), 19:00 Match (feed), 20:00 No listing"
    } else {
      expect counts == "a.csv 1, b.csv 1"
      expect evening(editor, channel) == "18:00 News (feed), 19:00 Film (feed), 21:00 No listing"
    }
  })
}

test "when editors replace the same files at once, no merge mixes their uploads" {
  with_server(() => {
    editor = signed_in("admin")
    channel = channel_with_two_files(editor)
    path = "{files_of(channel, 1)}?replace=true"
    (quiz, talk) = (line("Quiz", "18:00", "19:00"), line("Talk", "18:00", "19:00"))
    (game, play) = (line("Game", "19:00", "20:00"), line("Play", "19:00", "22:00"))
    statuses = simulate(only: [], () => tasks.map_index(3, i => match i {
      0 => desk.upload(editor, path, [("a.csv", quiz), ("b.csv", game)]).status()
      1 => desk.upload(editor, path, [("b.csv", play), ("a.csv", talk)]).status()
      else => editor.post("{channel}/merge", "").status()
    }))

    expect statuses == [201, 201, 200]
    uploaded: List<Text> = [
      "18:00 Quiz (feed), 19:00 Game (feed), 20:00 No listing",
      "18:00 Talk (feed), 19:00 Play (feed), 22:00 No listing",
    ]
    raced = evening(editor, channel)
    expect uploaded.has(raced) or raced == "18:00 News (feed), 19:00 Film (feed), 21:00 No listing"

    was_stale = is_stale(editor, channel)
    _ = editor.post("{channel}/merge", "")
    expect uploaded.has(evening(editor, channel))
    expect was_stale == (evening(editor, channel) != raced)
  })
}
