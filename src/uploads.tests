import keys
import server/scenarios
import server/test_db
import ./desk {
  add_file, files_of, is_stale, items_of, line, mon, new_channel, new_files, period, signed_in, tue,
  with_server,
}

with scenarios
with Keys, keys.KeyChecks = desk.fake_keys()

fn named_part(name: [u8]) -> List<u8> { concat([`; filename="`, name, `"`]) }

// ## Faults

test "an upload with a fault saves nothing, and says where the fault is" {
  with_server(() => {
    editor = signed_in("admin")
    files = new_files(editor, new_channel(editor, "One"))
    (good, backward) = (line("News", "18:00", "19:00"), line("Film", "21:00", "19:00"))
    add_file(editor, files, "a.csv", good)

    refused =
      desk.upload(editor, "{files}?replace=true", [("a.csv", ""), ("b.csv", good + backward)])
    expect refused.status() == 400
    expect refused.text_at("message") == "b.csv: end: must be after start, on line 3"
    expect desk.upload(editor, files, [("c.csv", line(" ", "18:00", "19:00"))]).text_at("message")
      == "c.csv: id: must be 1 to 100 characters, on line 2"
    expect desk.upload(editor, files, [("b.csv", good), ("a.csv", good)]).status() == 409
    expect desk.upload(editor, "{files}?replace=true", [("a.csv", ""), ("a.csv", "")]).status()
      == 400
    expect desk.upload(editor, files, [("x".repeat(101), good)]).status() == 400
    expect desk.upload(editor, files, []).status() == 400

    listed = editor.get(files)
    expect listed.int_at("items.size") == 1 and listed.int_at("items.0.listing_count") == 1
  })
}

test "an upload with several faults is refused for the first" {
  with_server(() => {
    editor = signed_in("admin")
    channel = new_channel(editor, "One")
    files = new_files(editor, channel)
    missing = files_of(channel, 99)
    expect editor.post("{channel}/merge", "").status() == 200
    (good, backward) = (line("News", "18:00", "19:00"), line("Film", "21:00", "19:00"))
    faulty = ("a.csv", backward)
    its_fault = "a.csv: end: must be after start, on line 2"
    refusals: List<(Text, List<(Text, Text)>, Text)> = [
      ("{files}?isued=x", [faulty], "the query can only have replace, issued, from and to"),
      ("{files}?{period("18:00", "22:00")}", [faulty], "from and to need issued"),
      (files, [faulty, ("b%22.csv", good)], its_fault),
      (
        files,
        [("b%22.csv", backward), faulty],
        "file 1: its name can't have a double quote, %22 or a backslash",
      ),
      (missing, [faulty], its_fault),
    ]

    for (path, sent, message) in refusals {
      refused = desk.upload_parts(editor, path, sent.map(file => (named_part(file.0), file.1)))
      expect (refused.status(), refused.text_at("message")) == (400, message)
    }

    expect desk.upload(editor, missing, [("a.csv", good)]).status() == 404
    expect editor.get(files).int_at("items.size") == 0
    expect not is_stale(editor, channel)
  })
}

// ## The query

test "an upload that's dated wrongly gets 400, and saves nothing" {
  with_server(() => {
    editor = signed_in("admin")
    files = new_files(editor, new_channel(editor, "One"))
    news = line("News", "18:00", "19:00")
    faulty: List<Text> = [
      period("18:00", "19:00"),
      "issued={mon}&from=2027-03-02T18:00:00Z",
      "issued={mon}&to=2027-03-02T19:00:00Z",
      "issued={mon}{period("18:00", "18:00")}",
      "issued={mon}{period("19:00", "18:00")}",
      "issued={mon}{period("17:00", "18:00")}",
      "issued=2027-03-02T10:00:00Z",
      "issued=2027-03-02T09:01:00Z",
      "issued=2027-02-22T06:00:30Z",
      "issued=2027-02-22",
      "issued=",
      "issued={mon}&from=&to=",
      "issued={mon}&issued={tue}",
      "isued={mon}",
      "Issued={mon}",
      "issued[]={mon}",
      "replace=true;issued={mon}",
      "issued={mon}&other",
    ]

    for query in faulty {
      expect (query, desk.upload(editor, "{files}?{query}", [("a.csv", news)]).status())
        == (query, 400)
    }

    outside =
      desk.upload(editor, "{files}?issued={mon}{period("19:00", "20:00")}", [("a.csv", news)])
    expect outside.status() == 400
    expect outside.text_at("message")
      == "a.csv: the listing has no minute between from and to, on line 2"
    empty = desk.upload(editor, "{files}?issued={mon}", [("a.csv", news), ("b.csv", "")])
    expect empty.status() == 400
    expect empty.text_at("message") == "b.csv: a dated file with no listings needs from and to"
    expect editor.get(files).int_at("items.size") == 0

    // These are 23 and 24 hours ahead.
    for issued in ["2027-03-02T08:00:00Z", "2027-03-02T10:00:00%2B01:00"] {
      add_file(editor, "{files}?issued={issued}", "a.csv", news)
    }
  })
}

const whole_day: Str = "&from=2027-03-02T00:00:00Z&to=2027-03-03T00:00:00Z"

test "a reissue for one day is refused if a listing ends a year late, unless it has no from and to" {
  with_server(() => {
    editor = signed_in("admin")
    channel = new_channel(editor, "One")
    files = new_files(editor, channel)
    quiz = "quiz,Quiz,2027-03-04T18:00:00Z,2027-03-04T19:00:00Z\n"
    add_file(editor, "{files}?issued={mon}", "week.csv", line("Film", "18:00", "20:00") + quiz)

    mistyped = ("day.csv", "news,News,2027-03-02T18:00:00Z,2028-03-02T19:00:00Z\n")
    refused = desk.upload(editor, "{files}?issued={tue}{whole_day}", [mistyped])
    expect refused.status() == 400
    expect refused.text_at("message")
      == "day.csv: end: can't be more than 12 hours after to, on line 2"
    expect desk.merged(editor, channel) == "Film 18:00-20:00 Mon, Quiz 18:00-19:00 Mon"
    expect desk.upload(editor, "{files}?issued={tue}", [mistyped]).status() == 201
  })
}

test "a listing can stick out of from and to by 12 hours, and not by a minute more" {
  with_server(() => {
    editor = signed_in("admin")
    files = new_files(editor, new_channel(editor, "One"))
    path = "{files}?issued={mon}{whole_day}"
    late = "late,Late,2027-03-02T23:00:00Z,2027-03-03T12:00:00Z\n"
    early = "early,Early,2027-03-01T12:00:00Z,2027-03-02T01:00:00Z\n"

    too_late =
      desk.upload(editor, path, [("a.csv", early), ("b.csv", late.replace("12:00", "12:01"))])
    expect too_late.status() == 400
    expect too_late.text_at("message")
      == "b.csv: end: can't be more than 12 hours after to, on line 2"
    too_early = desk.upload(editor, path, [("a.csv", late + early.replace("12:00", "11:59"))])
    expect too_early.status() == 400
    expect too_early.text_at("message")
      == "a.csv: start: can't be more than 12 hours before from, on line 3"
    expect editor.get(files).int_at("items.size") == 0

    saved = desk.upload(editor, path, [("a.csv", early), ("b.csv", late)])
    expect saved.status() == 201
    expect saved.text_at("items.0.from") == "2027-03-01T12:00:00Z"
    expect saved.text_at("items.1.to") == "2027-03-03T12:00:00Z"
  })
}

// ## The form

test "a schedule that's sent without a file name isn't silently left out" {
  with_server(() => {
    editor = signed_in("admin")
    files = new_files(editor, new_channel(editor, "One"))
    (news, film) = (line("News", "18:00", "19:00"), line("Film", "19:00", "21:00"))
    reply = desk.upload_parts(editor, files, [(named_part("a.csv"), news), ([], film)])
    expect reply.status() == 400
    expect editor.get(files).int_at("items.size") == 0
  })
}

type Naming = by_name | by_encoded_name | empty_name | no_name
data SentPart { naming: Naming, is_empty: Bool }
type SentParts = List<SentPart> where 1 <= it.size <= 4

test "an upload saves every schedule in its form, or none" (sent: SentParts) {
  with_server(() => {
    editor = signed_in("admin")
    files = new_files(editor, new_channel(editor, "One"))
    parts = List.filled_by(sent.size, i => {
      disposition = match sent[i].naming {
        :by_name => named_part("{i}.csv")
        :by_encoded_name => concat(["; filename*=UTF-8''{i}.csv"])
        :empty_name => named_part("")
        :no_name => List<u8>()
      }

      (disposition, if sent[i].is_empty { "" } else { line("Film", "19:00", "21:00") })
    })

    is_saved = desk.upload_parts(editor, files, parts).status() == 201
    expect is_saved or sent.any(one => one.naming is :empty_name | :no_name)
    expect editor.get(files).int_at("items.size") == if is_saved { sent.size } else { 0 }
    expect test_db.rows("select title from listing").size
      == if is_saved { sent.count(one => not one.is_empty) } else { 0 }
  })
}

test "a form can have 1,000 files, and no more" {
  set_time_limit(2m)
  with_server(() => {
    editor = signed_in("admin")
    files = new_files(editor, new_channel(editor, "One"))
    empty_files: List<(Text, Text)> = List.filled_by(1_001, i => ("{i}.csv", ""))
    refused = desk.upload(editor, files, empty_files)
    expect refused.status() == 413 and refused.text_at("error") == "too_large"
    expect editor.get(files).int_at("items.size") == 0
    expect desk.upload(editor, files, empty_files[..1_000]).status() == 201
  })
}

// ## Names

test "a file doesn't replace one of another name, when neither name is UTF-8" {
  with_server(() => {
    editor = signed_in("admin")
    files = new_files(editor, new_channel(editor, "One"))

    // These are "Пн.csv" and "Вт.csv", for Monday and Tuesday, in Windows-1251.
    names = [concat([[0xcf, 0xed], ".csv"]), concat([[0xc2, 0xf2], ".csv"])]
    statuses = names.map(name => {
      desk.upload_parts(editor, "{files}?replace=true", [(named_part(name), "")]).status()
    })

    expect statuses == [400, 400]
    expect editor.get(files).int_at("items.size") == 0
  })
}

test "a name with a double quote or a backslash gets 400, however the form writes it" {
  with_server(() => {
    editor = signed_in("admin")
    files = new_files(editor, new_channel(editor, "One"))
    plain: List<Text> = ["a%20b.csv", "a b.csv", "100%.csv", "x/a.csv"]
    for name in plain {
      expect desk.upload_parts(editor, files, [(named_part(name), "")]).status() == 201
    }

    before = editor.get(files)
    expect items_of(before).map(file => file.text_at("name")) == plain

    dispositions = [`a%22b.csv`, `a\"b.csv`, `a\\b.csv`, `a\b.csv`].map(name => named_part(name))
      + [`a%22b.csv`, `a%5Cb.csv`].map(name => concat(["; filename*=UTF-8''{name}"]))
    for path in ["{files}", "{files}?replace=true"] {
      for disposition in dispositions {
        expect desk.upload_parts(editor, path, [(disposition, "")]).status() == 400
      }
    }

    expect editor.get(files).body == before.body
  })
}

test "however a character is escaped, replacing a file deletes none that was sent under another name" {
  with_server(() => {
    editor = signed_in("admin")
    files = new_files(editor, new_channel(editor, "One"))
    path = "{files}?replace=true"
    var accepted = List<List<Text?>>()
    for code in 0x20..0x7f {
      plain = "{Char(u8(code))}"
      for spelling in ["{plain}", "\\{plain}", "%{code.hex(2)}"] {
        name = "a{spelling}b.csv"
        status = desk.upload_parts(editor, path, [(named_part(name), "")]).status()
        if status == 201 { accepted.push([some(name)]) } else { expect status == 400 }
      }
    }

    saved = test_db.rows("select name from schedule_file order by id")
    expect accepted.filter(name => not saved.has(name)) == []
    expect saved.size == 2 * 95 - 3  // All that have no backslash, quote or %22 are accepted.
  })
}

test "names that differ only by case, a space or a control character are different files" {
  with_server(() => {
    editor = signed_in("admin")
    channel = new_channel(editor, "One")
    files = new_files(editor, channel)
    names: List<Text> = ["a.csv", "A.csv", " a.csv", "a\tb.csv", "a\u{85}b.csv"]
    for name in names {
      sent = (named_part(name), line("News", "18:00", "19:00"))
      expect desk.upload_parts(editor, "{files}?replace=true", [sent]).status() == 201
    }

    expect items_of(editor.get(files)).map(file => file.text_at("name")) == names
    expect desk.merged(editor, channel) == "News 18:00-19:00"
  })
}

// The first five are plain text, and the rest are control characters or aren't UTF-8.
const name_pieces: List<List<u8>> = [
  concat(["a"]),
  concat(["A"]),
  concat(["é"]),
  concat(["📺"]),
  concat(["week 1/"]),
  [0x01],
  [0x7f],
  [0xc2, 0x85],
  [0xe9],
  [0xff],
]

type PieceIndex = Int where 0 <= it < 10
type NameSketch = List<PieceIndex> where 1 <= it.size <= 3

test "a file is saved under exactly the name that was sent, or refused" (sketch: NameSketch) {
  with_server(() => {
    editor = signed_in("admin")
    files = new_files(editor, new_channel(editor, "One"))
    name = sketch.flat_map(at => name_pieces[at])
    reply = desk.upload_parts(editor, files, [(named_part(name), "")])
    if reply.status() == 201 {
      expect name.utf8() == some(editor.get(files).text_at("items.0.name"))
    } else {
      expect reply.status() == 400 and sketch.any(at => at >= 5)
    }
  })
}

// ## Contents

// A schedule whose fifth column is ignored. `notes` begins with that column's name.
fn file_with_notes(notes: [Str; 4]) -> Text {
  """
    id,title,start,end,{notes[0]}
    news,News,2027-03-02T00:00:00Z,2027-03-02T00:30:00Z,{notes[1]}
    quiz,Quiz,2027-03-02T00:30:00Z,2027-03-02T01:00:00Z,{notes[2]}
    film,Film,2027-03-02T01:00:00Z,2027-03-02T01:30:00Z,{notes[3]}

    """
}

test "two stray quotes that would swallow listings get 400, and nothing is saved" {
  in_titles = file_with_notes(["note", "", "", ""])
    .replace("News", `"Weird Al`)
    .replace("Film", `Best of 12"`)
  (text, line_number) = each(
    (file_with_notes(["note", `"Weird`, "", `on 12"`]), 2),
    (in_titles, 2),
    (file_with_notes([`"note`, `on 12"`, "", ""]), 1),
  )
  ending = each("\n", "\r\n")
  with_server(() => {
    editor = signed_in("admin")
    files = new_files(editor, new_channel(editor, "One"))
    refused = desk.upload_whole(editor, files, [("a.csv", text.replace("\n", ending))])
    expect refused.status() == 400
    expect refused.text_at("message")
      == "a.csv: a cell has both a line break and a date, so look for a stray quote, on line {line_number}"
    expect editor.get(files).int_at("items.size") == 0
  })
}

test "one cell can have a line break, and another a date" {
  with_server(() => {
    editor = signed_in("admin")
    synopsis = "\"Headlines, sport,\nweather, travel, and more.\""
    text = file_with_notes(["note", synopsis, "First shown 2026-03-01", ""])
    channel = new_channel(editor, "One")
    reply = desk.upload_whole(editor, new_files(editor, channel), [("a.csv", text)])
    expect reply.status() == 201 and reply.int_at("items.0.listing_count") == 3
    expect desk.merged(editor, channel) == "News 00:00-00:30, Quiz 00:30-01:00, Film 01:00-01:30"
  })
}

test "a header's cell isn't refused for a line break alone" {
  with_server(() => {
    editor = signed_in("admin")
    files = new_files(editor, new_channel(editor, "One"))
    text = "id,title,start,end,\"note\nNews,News\",2027-03-02T00:00:00Z,2027-03-02T00:30:00Z,x\n"
    saved = desk.upload_whole(editor, files, [("a.csv", text)])
    expect saved.status() == 201 and saved.int_at("items.0.listing_count") == 0

    longer = text + "Quiz,Quiz,2027-03-02T00:30:00Z,2027-03-02T01:00:00Z,x\n"
    expect desk.upload_whole(editor, files, [("b.csv", longer)]).status() == 400
  })
}

// A schedule of one listing, whose columns after the fourth are ignored.
fn file_with_columns(count: Int) -> Text {
  ignored = List.filled_by(count - 4, i => "note {i},").join("")
  "{ignored}id,title,start,end\n{ignored}{line("News", "18:00", "19:00")}"
}

test "a file can have 1,000 columns, and no more" {
  with_server(() => {
    editor = signed_in("admin")
    files = new_files(editor, new_channel(editor, "One"))
    refused = desk.upload_whole(editor, files, [("a.csv", file_with_columns(1_001))])
    expect refused.status() == 400
    expect refused.text_at("message") == "a.csv: a row has too many cells, on line 1"
    expect desk.upload_whole(editor, files, [("a.csv", file_with_columns(1_000))]).status() == 201
  })
}

test "a listing's time is read to the microsecond" {
  with_server(() => {
    editor = signed_in("admin")
    files = new_files(editor, new_channel(editor, "One"))
    path = "{files}?replace=true"
    replies = ["000", "0000001", "000001"].map(fraction => {
      news = "news,News,2027-03-02T00:00:00.{fraction}Z,2027-03-02T00:30:00Z\n"
      desk.upload(editor, path, [("a.csv", news)])
    })

    expect replies.map(reply => reply.status()) == [201, 201, 400]
    expect replies[2].text_at("field") == "a.csv: start"
  })
}
