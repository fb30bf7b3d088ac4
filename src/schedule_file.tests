const header: Str = "id,title,start,end\n"
const first_hour: Str = "1970-01-01T00:00:00Z,1970-01-01T01:00:00Z"

fn refusal_of(content: [u8]) -> Text {
  _ = parse(content) catch e { return "{e.status} {e.reason}" }
  "accepted"
}

expect parse(header) == []

test "columns are found by name, in a file as a spreadsheet saves it" {
  file = "\u{feff}start,end,genre,title,id\r\n{first_hour},news,\"Café, \"\"live\"\"\",n1\r\n"
  expect parse(file)
    == [Listing { id: "n1", title: `Café, "live"`, span: Span { start: 0, end: 60 } }]
}

test "a faulty line is refused by its number" {
  faulty = each(
    ",News,{first_hour}",
    "n2, ,{first_hour}",
    "n2,Ne\u{0}ws,{first_hour}",
    "n2,{"x".repeat(201)},{first_hour}",
    "n2,News,{first_hour},extra",
    "n2,\"News,{first_hour}",
    "n2,News,1970-01-01T00:00:30Z,1970-01-01T01:00:00Z",
    "n2,News,1970-01-01T01:00:00Z,1970-01-01T01:00:00Z",
    "n2,News,1970-01-01T01:00:00Z,1970-01-01T01:30:00+01:00",
  )
  refusal = refusal_of("{header}n1,Film,{first_hour}\n{faulty}\n")
  expect refusal.starts_with("400") and refusal.contains("line 3")
}

test "a file that isn't a schedule is refused, and not taken for an empty one" {
  expect refusal_of(each("", "id,title,start\n", "<tv></tv>")).contains("must name the columns")
  expect refusal_of([0xff, 0xfe]) == "400 the file isn't UTF-8"
}

test "any bytes are read or refused" (bytes: List<u8>) {
  refusal = refusal_of(concat([header, bytes]))
  expect refusal == "accepted" or refusal.starts_with("400")
}
