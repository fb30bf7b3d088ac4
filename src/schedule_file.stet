// Reads a source's schedule file, which is CSV with the columns id, title, start and end.
import csv { Csv }
import error
import time
import ./minutes { Span, Time }

pub type Title = Text where is_label(it, 200), "must be 1 to 200 characters"
type ProgramId = Text where is_label(it, 100), "must be 1 to 100 characters"

// Postgres can't store a NUL.
fn is_label(text: Str, max_chars: Int) -> Bool {
  not text.is_blank() and text.char_count() <= max_chars and not text.has(0)
}

pub data Listing { id: Text, title: Text, span: Span }

data Line is Csv { id: ProgramId, title: Title, start: Time, end: Time }

const columns: List<Text> = ["id", "title", "start", "end"]
const max_columns = 1_000
const date_size = "YYYY-MM-DD".size

// How far a listing may stick out of `from` and `to`. Any more is taken for a mistyped time.
const max_hours_outside = 12

// Whether the span reaches no more than 12 hours outside the declared one.
pub spec fn is_near(span: Span, declared: Span) -> Bool {
  declared.start - 12 * 60 <= span.start and span.end <= declared.end + 12 * 60
}

// Fails with 400 at the first fault, since a file with a line left out would show false gaps.
// `declared` is the upload's `from` and `to`, if it has them.
pub fn parse(content: [u8], declared: Span? = none) -> List<Listing> {
  claim if succeeds and declared is some(from_to) {
    every listing in result { is_near(listing.span, from_to) }
  }

  text = content.utf8() else fail error.bad_request("the file isn't UTF-8")
  var reader = csv.named_reader(text, ',', max_columns) catch e { fail e.error() }
  check_cells(reader.names, reader.line)
  if not columns.all(column => reader.names.has(column)) {
    fail error.bad_request("the first line must name the columns id, title, start and end")
  }

  var listings = List<Listing>()
  while reader.next() catch e { fail e.error() } {
    check_cells(reader.row, reader.line)
    line = reader.decode<Line>() catch e { fail e.error() }
    span = minutes.between(line.start, line.end)
      else fail error.bad_request("end: must be after start, on line {reader.line}")
    if declared is some(from_to) { check_fits(span, from_to, reader.line) }
    listings.push(Listing { id: line.id, title: line.title, span })
  }

  listings
}

// Two stray quotes make one valid cell of all the lines between them. Those have dates, which a
// synopsis of several lines seldom does.
fn check_cells(row: [Text], first_line: Int) {
  var line = first_line
  for cell in row {
    if not cell.has('\n') and not cell.has('\r') { continue }
    if has_date(cell) {
      fail error.bad_request(
        "a cell has both a line break and a date, so look for a stray quote, on line {line}"
      )
    }

    line += cell.count("\n")
  }
}

fn has_date(cell: [u8]) -> Bool {
  for end in date_size..=cell.size {
    if time.Date.parse(cell[end - date_size..end]) is not none { return true }
  }

  false
}

fn check_fits(span: Span, declared: Span, line: Int) {
  if span.end <= declared.start or declared.end <= span.start {
    fail error.bad_request("the listing has no minute between from and to, on line {line}")
  }

  if declared.start - span.start > max_hours_outside * 60 {
    fail error.bad_request(
      "start: can't be more than {max_hours_outside} hours before from, on line {line}"
    )
  }

  if span.end - declared.end > max_hours_outside * 60 {
    fail error.bad_request(
      "end: can't be more than {max_hours_outside} hours after to, on line {line}"
    )
  }
}
