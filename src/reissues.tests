import keys
import tasks
import server/scenarios { TestClient }
import ./desk {
  add_file, day_of, files_of, is_stale, is_superseded, items_of, line, merged, mon, new_channel,
  new_files, period, signed_in, tue, wed, with_server,
}

with scenarios
with Keys, keys.KeyChecks = desk.fake_keys()

// The files that say that they're superseded, each with its issue time.
fn superseded(editor: TestClient, files: Str) -> Text {
  found = items_of(editor.get(files)).filter(file => is_superseded(file))
  found.map(file => "{file.text_at("name")} {day_of(file.text_at("issued"))}").join(", ")
}

test "a reissue drops the quiz, in either order, and removing it brings the quiz back" {
  with_server(() => {
    editor = signed_in("admin")
    channel = new_channel(editor, "One")
    files = new_files(editor, channel)
    news = line("News", "18:00", "18:30")
    first = news
      + line("Quiz", "18:30", "19:00")
      + line("Film", "19:00", "21:00")
      + line("Late", "21:00", "22:00")
    second = news + line("Film", "18:30", "20:30") + line("Late", "20:30", "21:30")
    is_in_order = each(true, false)
    if is_in_order { add_file(editor, "{files}?issued={mon}", "week.csv", first) }
    reissue = add_file(editor, "{files}?issued={tue}{period("18:00", "22:00")}", "week.csv", second)
    if not is_in_order { add_file(editor, "{files}?issued={mon}", "week.csv", first) }
    expect merged(editor, channel)
      == "News 18:00-18:30 Tue, Film 18:30-20:30 Tue, Late 20:30-21:30 Tue"
    expect superseded(editor, files) == "week.csv Mon"
    monday = "items.{if is_in_order { 0 } else { 1 }}"
    expect editor.get(files).text_at("{monday}.from") == "2027-03-02T18:00:00Z"
    expect editor.get(files).text_at("{monday}.to") == "2027-03-02T22:00:00Z"

    expect desk.pin(editor, channel, "Flash", "19:30", "19:45").status() == 201
    expect editor.delete("{files}/{reissue.int_at("id")}").status() == 204
    expect is_stale(editor, channel)
    expect superseded(editor, files) == ""
    expect merged(editor, channel)
      == "News 18:00-18:30 Mon, Quiz 18:30-19:00 Mon, Film 19:00-19:30 of 19:00-21:00 Mon, "
        + "Flash 19:30-19:45, Film 19:45-21:00 of 19:00-21:00 Mon, Late 21:00-22:00 Mon"
  })
}

test "an empty issue cancels its period, which goes to a lower source or to filler" {
  with_server(() => {
    editor = signed_in("admin")
    channel = new_channel(editor, "One")
    (feed, backup) = (new_files(editor, channel), new_files(editor, channel, "backup"))
    add_file(editor, feed, "week.csv", line("Film", "18:00", "21:00"))
    add_file(editor, "{feed}?issued={mon}{period("19:00", "20:00")}", "week.csv", "")
    add_file(
      editor,
      "{backup}?issued={wed}{period("17:00", "22:00")}",
      "week.csv",
      line("Repeat", "19:00", "19:30"),
    )
    expect merged(editor, channel)
      == "Film 18:00-19:00 of 18:00-21:00, Repeat 19:00-19:30 Wed, Film 20:00-21:00 of 18:00-21:00"
    expect superseded(editor, feed) == "" and superseded(editor, backup) == ""
  })
}

test "a listing that sticks out of its period supersedes for all of its length" {
  with_server(() => {
    editor = signed_in("admin")
    channel = new_channel(editor, "One")
    files = new_files(editor, channel)
    add_file(
      editor,
      "{files}?issued={mon}",
      "week.csv",
      line("Film", "20:00", "21:30") + line("Late", "21:30", "22:30"),
    )
    add_file(
      editor,
      "{files}?issued={tue}{period("19:00", "21:00")}",
      "week.csv",
      line("Film", "20:15", "21:45"),
    )
    expect editor.get(files).text_at("items.1.from") == "2027-03-02T19:00:00Z"
    expect editor.get(files).text_at("items.1.to") == "2027-03-02T21:45:00Z"
    expect merged(editor, channel) == "Film 20:15-21:45 Tue, Late 21:45-22:30 of 21:30-22:30 Mon"
  })
}

test "files that were issued together don't supersede each other, and a reissue replaces neither" {
  with_server(() => {
    editor = signed_in("admin")
    channel = new_channel(editor, "One")
    files = new_files(editor, channel)
    film = ("a.csv", line("Film", "18:00", "21:00"))
    flash = ("b.csv", line("Flash", "19:00", "19:10"))
    expect desk.upload(editor, "{files}?issued={mon}", [film, flash]).status() == 201
    expect merged(editor, channel)
      == "Film 18:00-19:00 of 18:00-21:00 Mon, Flash 19:00-19:10 Mon, Film 19:10-21:00 of 18:00-21:00 Mon"

    again = desk.upload(editor, "{files}?issued={mon}", [film])
    expect again.status() == 409 and again.text_at("error") == "name_taken"
    expect desk.upload(editor, "{files}?issued={mon}&replace=true", [film]).status() == 201
    expect editor.get(files).int_at("items.size") == 2

    reissue = ("a.csv", line("Match", "18:00", "20:00"))
    expect desk.upload(editor, "{files}?issued={tue}&replace=true", [reissue]).status() == 201
    expect editor.get(files).int_at("items.size") == 3
    expect merged(editor, channel) == "Match 18:00-20:00 Tue, Film 20:00-21:00 of 18:00-21:00 Mon"
    expect superseded(editor, files) == "b.csv Mon"
  })
}

test "three issues give the same timeline in each of the six orders" {
  order = each([0, 1, 2], [0, 2, 1], [1, 0, 2], [1, 2, 0], [2, 0, 1], [2, 1, 0])
  with_server(() => {
    editor = signed_in("admin")
    channel = new_channel(editor, "One")
    files = new_files(editor, channel)
    issues = [
      (mon, line("Film", "18:00", "22:00")),
      (tue, line("Talk", "18:00", "20:00")),
      (wed, line("Match", "19:00", "22:00")),
    ]
    for at in order {
      add_file(editor, "{files}?issued={issues[at].0}", "week.csv", issues[at].1)
    }

    expect merged(editor, channel) == "Talk 18:00-19:00 of 18:00-20:00 Tue, Match 19:00-22:00 Wed"
    expect superseded(editor, files) == "week.csv Mon"
  })
}

test "a file is superseded by issues on other pages, and only if they reach beyond the window too" {
  with_server(() => {
    editor = signed_in("admin")
    files = new_files(editor, new_channel(editor, "One"))
    (first, middle, last) = ("0000-01-01T00:00:00Z", "2030-01-01T00:00:00Z", "9999-12-31T23:59:00Z")
    add_file(editor, "{files}?issued={mon}&from={first}&to={last}", "week.csv", "")
    add_file(editor, "{files}?issued={tue}&from={first}&to={middle}", "week.csv", "")
    expect superseded(editor, files) == ""

    add_file(editor, "{files}?issued={wed}&from={middle}&to={last}", "week.csv", "")
    page = editor.get("{files}?limit=1")
    expect page.int_at("items.size") == 1 and page.json_at("items.0.is_superseded") == "true"
    expect editor.get("{files}?limit=1&after={page.text_at("next")}").text_at("items.0.issued")
      == tue

    // An upload's own answer says so too.
    late =
      desk.upload(editor, "{files}?issued={mon}", [("late.csv", line("Film", "18:00", "21:00"))])
    expect late.json_at("items.0.is_superseded") == "true"
  })
}

test "when editors send issues at once, each is saved once and no merge shows part of one" {
  with_server(() => {
    editor = signed_in("admin")
    channel = new_channel(editor, "One")
    files = new_files(editor, channel)
    add_file(editor, "{files}?issued={mon}", "week.csv", line("Film", "18:00", "20:00"))
    (talk, game) = (line("Talk", "18:00", "19:00"), line("Game", "19:00", "20:00"))
    evening = period("18:00", "20:00")
    statuses = simulate(only: [], () => tasks.map_index(4, i => match i {
      0 | 1 => desk.upload(editor, "{files}?issued={wed}{evening}", [("week.csv", game)]).status()
      2 => desk.upload(editor, "{files}?issued={tue}{evening}", [("week.csv", talk)]).status()
      else => editor.post("{channel}/merge", "").status()
    }))

    expect statuses[..2].sorted() == [201, 409] and statuses[2..] == [201, 200]
    whole_issues: List<Text> = [
      "18:00 Film (feed), 20:00 No listing",
      "18:00 Talk (feed), 19:00 No listing",
      "00:00 No listing, 19:00 Game (feed), 20:00 No listing",
    ]
    expect whole_issues.has(desk.evening(editor, channel))
    expect merged(editor, channel) == "Game 19:00-20:00 Wed"
    expect superseded(editor, files) == "week.csv Mon, week.csv Tue"
  })
}

test "an undated correction that can never show says that it's superseded" {
  with_server(() => {
    editor = signed_in("admin")
    channel = new_channel(editor, "One")
    (feed, backup) = (new_files(editor, channel), new_files(editor, channel, "backup"))
    add_file(editor, "{feed}?issued={mon}", "week.csv", line("News", "18:00", "19:00"))
    add_file(editor, "{feed}?issued={tue}", "week.csv", line("Film", "19:00", "21:00"))
    quiz = line("Quiz", "18:30", "19:30")
    expect is_superseded(add_file(editor, feed, "quiz.csv", quiz))
    expect merged(editor, channel) == "News 18:00-19:00 Mon, Film 19:00-21:00 Tue"

    expect not is_superseded(add_file(editor, feed, "late.csv", line("Late", "20:30", "21:01")))
    expect not is_superseded(add_file(editor, feed, "empty.csv", ""))
    expect not is_superseded(add_file(editor, backup, "quiz.csv", quiz))
  })
}

test "an undated file is superseded only while dated ones cover it from first to last, at any delay" {
  delay = each(0, 60)
  with_server(() => {
    editor = signed_in("admin")
    channel = new_channel(editor, "One")
    files = files_of(channel, desk.new_delayed_source(editor, channel, "feed", delay))
    expect not is_superseded(add_file(editor, files, "quiz.csv", line("Quiz", "18:30", "19:30")))
    add_file(editor, "{files}?issued={mon}", "week.csv", line("News", "18:00", "19:00"))
    expect editor.get(files).json_at("items.0.is_superseded") == "false"
    film = add_file(editor, "{files}?issued={tue}", "week.csv", line("Film", "19:00", "21:00"))
    expect editor.get(files).json_at("items.0.is_superseded") == "true"

    expect editor.delete("{files}/{film.int_at("id")}").status() == 204
    expect editor.get(files).json_at("items.0.is_superseded") == "false"
    expect merged(editor, channel)
      == if delay == 0 {
        "News 18:00-19:00 Mon, Quiz 19:00-19:30 of 18:30-19:30"
      } else {
        "News 19:00-20:00 Mon, Quiz 20:00-20:30 of 19:30-20:30"
      }

    // A gap between its listings has to be covered too.
    add_file(editor, "{files}?issued={wed}", "week.csv", line("Talk", "20:00", "21:00"))
    apart = line("Play", "20:00", "20:30") + line("Game", "18:00", "18:30")
    expect not is_superseded(add_file(editor, files, "apart.csv", apart))
  })
}

test "a dated file is superseded by its period, and an undated one by its listings" {
  with_server(() => {
    editor = signed_in("admin")
    channel = new_channel(editor, "One")
    files = new_files(editor, channel)
    news = line("News", "18:00", "19:00")
    add_file(editor, "{files}?issued={mon}{period("17:00", "20:00")}", "week.csv", news)
    add_file(editor, files, "week.csv", news)
    add_file(editor, "{files}?issued={tue}{period("18:00", "19:00")}", "week.csv", "")

    expect items_of(editor.get(files)).map(file => is_superseded(file)) == [false, true, false]
    expect editor.post("{channel}/merge", "").body == `{"entry_count":1,"no_listing_minutes":40320}`
  })
}
