// The route that uploads a source's files: reading its query and its form, and refusing faults.
import error
import json { Json }
import multipart
import url
import server/http { Created, Request, SignedIn }
import server/verbs { Verbs }
import ./channels { Name }
import ./minutes { Minute, Span, Time }
import ./quota
import ./reissues { Issue }
import ./schedule_file { Listing }
import ./sources
import ./stalls
import ./stored_files { FileView, NewFile }

// A mistyped year would silence every real reissue.
const max_hours_ahead = 24

const upload_limits = http.Options {
  max_body: 20 << 20,
  cpu: 10s,
  time_limit: stalls.max_change_time,
}

pub fn add_routes(edit router: http.Router<Text>) {
  router.with(upload_limits, group => {
    group.write("POST /channels/:channel_id/sources/:source_id/files", upload)
  })
}

data UploadOptions {
  replace: Bool = false,
  issued: Time? = none,
  from: Time? = none,
  to: Time? = none,
}

// An empty or misspelled `issued` would leave the file undated, so both are refused.
UploadOptions is http.Query { null_is_none = false }
const option_names: List<Text> = ["replace", "issued", "from", "to"]

fn check_option_names(request: Request) {
  query = request.target().cut('?').1 else return
  if not url.parse_query(query).all(param => option_names.has(param.name)) {
    fail error.bad_request("the query can only have replace, issued, from and to")
  }
}

// Returns `from` to `to`, or none if neither was sent.
fn UploadOptions.declared(self) -> Span? {
  span = match (@from, @to) {
    (none, none) => return none
    (some(from), some(to)) =>
      minutes.between(from, to) else fail error.bad_request("to: must be after from")
    else => fail error.bad_request("from and to must be given together")
  }

  if @issued is none { fail error.bad_request("from and to need issued") }
  span
}

// Returns none for an undated upload.
fn UploadOptions.issue_time(self, now: Moment) -> Minute? {
  issued = try @issued
  if Moment.from_seconds(issued.minute * 60) > now + 1h * max_hours_ahead {
    fail error.bad_request("issued: can't be more than {max_hours_ahead} hours ahead")
  }

  issued.minute
}

data Uploaded is Json { items: List<FileView> }

// Saves all of the form's files, or none.
fn upload(
  _: SignedIn<Text>,
  request: Request,
  channel_id: Int,
  source_id: Int,
  options: UploadOptions,
  form: multipart.Form,
) -> Created<Uploaded> {
  // Its files are held to the `from` and `to` that were sent.
  claim before parse_files(_, _, span) {
    span?.start == options.from?.minute and span?.end == options.to?.minute
  }

  check_option_names(request)
  declared = options.declared()
  issued = options.issue_time(Clock.now())
  files = request.compute(() => parse_files(form, issued, declared))
  Created(channels.change(channel_id, (tx, channel) => {
    channels.mark_stale(edit tx, channel)
    source = sources.find(edit tx, channel.id, source_id)
    saved = stored_files.save(edit tx, source, files, options.replace)
    quota.check_listings(edit tx, channel)
    Uploaded { items: stored_files.views_of(edit tx, source, saved) }
  }))
}

fn parse_files(form: multipart.Form, issued: Minute?, declared: Span?) -> List<NewFile> {
  // An upload with `from` and `to` supersedes nothing more than 12 hours outside them.
  claim if succeeds and declared is some(from_to) {
    every file in result {
      if file.issue is some(issue) { schedule_file.is_near(issue.period, from_to) }
    }
  }

  // A part with no file name is read as a field, even if it's a schedule.
  if not form.fields.all.is_empty() {
    fail error.bad_request("each part of the form must be a file with a name")
  }

  if form.files.is_empty() { fail error.bad_request("the form has no file") }
  var parsed = List<NewFile>()
  for at, file in form.files {
    name = checked_name(file.header.client_file_name, at + 1, parsed)
    listings = schedule_file.parse(file.content, declared) catch e { fail in_file(e, name) }
    issue = issue_of(listings, issued, declared) catch e { fail in_file(e, name) }
    parsed.push(NewFile { name, listings, issue })
  }

  parsed
}

// Returns none for an undated file.
fn issue_of(listings: [Listing], issued: Minute?, declared: Span?) -> Issue? {
  Issue {
    issued: try issued,
    period: reissues.period_of(declared, listings.map(listing => listing.span))
      else fail error.bad_request("a dated file with no listings needs from and to"),
  }
}

// A name says which file an upload replaces, so it has to be read exactly as it was sent. `number`
// is the file's place in the form, from 1.
fn checked_name(sent: Str, number: Int, earlier: [NewFile]) -> Name {
  name =
    Name.of(sent) else fail error.bad_request("file {number}: its name must be 1 to 100 characters")

  // This stands in for any bytes that couldn't be read, so two files could come to share a name.
  if name.contains("\u{fffd}") {
    fail error.bad_request("file {number}: its name must be UTF-8, with no control characters")
  }

  // A form has several ways to write these, so different names could be read as the same one.
  if name.has('"') or name.has('\\') {
    fail error.bad_request("file {number}: its name can't have a double quote, %22 or a backslash")
  }

  if earlier.any(other => other.name == name) {
    fail error.bad_request("file {number}: an earlier one has the same name")
  }

  name
}

// Puts the file's name in front of the message, and of the column if it names one.
fn in_file(take fault: error.Error, name: Str) -> error.Error {
  column = error.field_of(fault)
  place = if column.is_empty() { "{name}" } else { "{name}: {column}" }
  error.with_field(fault, place)
}
