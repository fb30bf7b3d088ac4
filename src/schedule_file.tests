const header: Str = "id,title,start,end\n"
const first_hour: Str = "1970-01-01T00:00:00Z,1970-01-01T01:00:00Z"

fn refusal_of(content: [u8]) -> Text {
  _ = parse(content) catch e { return "{e.status} {e.reason}" }
  "accepted"
}

expect parse(header) == []

test "columns are found by name, in a file as a spreadsheet saves it" {
  file = "\u{feff}start,end,genre,title,id\r\n{first_hour},news,\"Café, \"\"live\"\"\",n1\r\n"
  expect parse(file)
    == [Listing { id: "n1", title: `Café, "live"`, span: Span { start: 0, end: 60 } }]
}

test "a faulty line is refused by its number" {
  faulty = each(
    ",News,{first_hour}",
    "n2, ,{first_hour}",
    "n2,Ne\u{0}ws,{first_hour}",
    "n2,{"x".repeat(201)},{first_hour}",
    "n2,News,{first_hour},extra",
    "n2,\"News,{first_hour}",
    "n2,News,1970-01-01T00:00:30Z,1970-01-01T01:00:00Z",
    "n2,News,1970-01-01T01:00:00Z,1970-01-01T01:00:00Z",
    "n2,News,1970-01-01T01:00:00Z,1970-01-01T01:30:00+01:00",
  )
  refusal = refusal_of("{header}n1,Film,{first_hour}\n{faulty}\n")
  expect refusal.starts_with("400") and refusal.contains("line 3")
}

test "a file that isn't a schedule is refused, and not taken for an empty one" {
  expect refusal_of(each("", "id,title,start\n", "<tv></tv>")).contains("must name the columns")
  expect refusal_of([0xff, 0xfe]) == "400 the file isn't UTF-8"
}

test "any bytes are read or refused" (bytes: List<u8>) {
  refusal = refusal_of(concat([header, bytes]))
  expect refusal == "accepted" or refusal.starts_with("400")
}

// The cells of a header and three listings. `turn` moves that many columns from the front to the
// back.
fn rows_of_cells(turn: Int) -> List<List<Text>> {
  lines: List<Text> =
    ["id,title,start,end,note"] + List.filled_by(3, i => "p{i},Film,{first_hour},x")
  lines.map(line => {
    cells = line.split(',').map(cell => "{cell}")
    cells[turn..] + cells[..turn]
  })
}

fn text_of(rows: [List<Text>], ending: Str) -> Text {
  rows.map(cells => cells.join(",") + ending).join("")
}

test "wherever two stray quotes are, a file is refused or keeps all of its listings" {
  (turn, ending) = (each(0..5), each("\n", "\r\n"))
  for first in 0..20 {
    for last in first..20 {
      var rows = rows_of_cells(turn)
      rows[first / 5][first % 5].insert(0, `"`)
      rows[last / 5][last % 5].add(`"`)
      text = text_of(rows, ending)
      listings = parse(text) catch error.Error { status: 400, .. } { continue }
      expect (text, listings.size) == (text, 3)
    }
  }
}

table Piece  | text: Str {
  words      | "Sport, and more "
  quote      | `""`
  not_a_date | "é0800-55-12 2026-3-1 01-03-2026 20260301 "
  date       | "2026-03-01"
  lf         | "\n"
  crlf       | "\r\n"
  cr         | "\r"
}

type Pieces = List<Piece> where it.size <= 4

test "a cell is refused by its own line exactly when it has a line break and a date" (
  pieces: Pieces,
  is_in_header: Bool,
) {
  cell = `"note ` + pieces.map(piece => piece.text).join("") + `"`
  (name, note) = if is_in_header { (cell, "note") } else { ("note", cell) }

  // The two cells begin on lines 3 and 5, after a blank line and other cells of two lines.
  text = "\n\"a\nb\",{name},{header}\"c\nd\",{note},n1,News,{first_hour}\n"
  refusal = refusal_of(text)
  if pieces.has(:date) and pieces.any(piece => piece is :lf | :crlf | :cr) {
    expect refusal.starts_with("400")
      and refusal.ends_with("line {if is_in_header { 3 } else { 5 }}")
  } else {
    expect refusal == "accepted"
  }
}
