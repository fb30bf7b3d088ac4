// The schedule files that editors upload for each source, and the listings in them.
import error
import json { Json }
import multipart
import sql { Row }
import url
import server/db { Page, Tx }
import server/http { Created, Request, SignedIn }
import server/owned
import server/row
import server/tables
import server/verbs { Verbs }
import ./channels { Locked, Name }
import ./minutes { Minute, Span, Time }
import ./reissues { Extent, Issue }
import ./schedule_file { Listing }
import ./sources { Source }
import ./stalls

// This bounds the work of a merge, so listings that ended before the window don't count.
const max_upcoming_listings = 100_000

// A mistyped year would silence every real reissue.
const max_hours_ahead = 24

const upload_limits = http.Options {
  max_body: 20 << 20,
  cpu: 10s,
  time_limit: stalls.max_change_time,
}

// Each file on a page is compared with its source's issues, which have no quota.
const list_limits = http.Options { cpu: 10s }

// Only a dated file has an issue time and a period, and only one with listings has a first start
// and a last end.
data File is Row {
  id: Int,
  name: Text,
  listing_count: Int,
  uploaded_at: Moment,
  issued_minute: Minute? = none,
  from_minute: Minute? = none,
  to_minute: Minute? = none,
  first_start_minute: Minute? = none,
  last_end_minute: Minute? = none,
}

type Files {}
Files is tables.Shared { name = "schedule_file" }

pub data ListingRow is Row {
  file_id: Int,
  program_id: Text,
  title: Text,
  start_minute: Minute,
  end_minute: Minute,
}

// A listing, with its file's issue time.
pub data DatedListing is Row { row: ListingRow, issued_minute: Minute? }

data IssueRow is Row { issued_minute: Minute, from_minute: Minute, to_minute: Minute }

fn IssueRow.issue(self) -> Issue {
  Issue { issued: @issued_minute, period: Span { start: @from_minute, end: @to_minute } }
}

type Listings {}
Listings is tables.Shared { name = "listing" }

pub fn add_routes(edit router: http.Router<Text>) {
  router.with(list_limits, group => {
    group.query("GET /channels/:channel_id/sources/:source_id/files", list_files)
  })

  router.with(upload_limits, group => {
    group.write("POST /channels/:channel_id/sources/:source_id/files", upload)
  })

  router.write("DELETE /channels/:channel_id/sources/:source_id/files/:file_id", remove_file)
}

pub fn listings_in(edit tx: Tx, source: Source, span: Span) -> List<DatedListing> {
  tx.all<DatedListing>("""
    select listing.*, issued_minute
    from {Listings.rows()} join {Files.rows()} on schedule_file.id = file_id
    where source_id = {source.id} and end_minute > {span.start} and start_minute < {span.end}
    """)
}

pub fn issues_of(edit tx: Tx, source: Source, span: Span) -> List<Issue> {
  found = tx.all<IssueRow>("""
    select issued_minute, from_minute, to_minute from {Files.rows()}
    where source_id = {source.id} and to_minute > {span.start} and from_minute < {span.end}
    """)
  found.map(one => one.issue())
}

data FileView is Json {
  id: Int,
  name: Text,
  listing_count: Int,
  uploaded_at: Moment,
  issued: Time?,
  from: Time?,
  to: Time?,
  is_superseded: Bool,
}

fn views_of(edit tx: Tx, source: Source, files: [File]) -> List<FileView> {
  extents = files.map(file => file.extent())
  whole = reissues.period_of(none, extents.filter_map(extent => extent?.span))
  rivals = if whole is some(span) { issues_of(edit tx, source, span) } else { List<Issue>() }
  flags = reissues.are_superseded(extents, rivals)
  List.filled_by(files.size, at => files[at].view(flags[at]))
}

fn File.extent(self) -> Extent? {
  start = @from_minute else try @first_start_minute
  end = @to_minute else try @last_end_minute
  Extent { issued: @issued_minute, span: Span { start, end } }
}

fn File.view(self, is_superseded: Bool) -> FileView {
  FileView {
    id: @id,
    name: @name,
    listing_count: @listing_count,
    uploaded_at: @uploaded_at,
    issued: @issued_minute.map(minute => Time { minute }),
    from: @from_minute.map(minute => Time { minute }),
    to: @to_minute.map(minute => Time { minute }),
    is_superseded,
  }
}

fn list_files(
  _: SignedIn<Text>,
  edit tx: Tx,
  channel_id: Int,
  source_id: Int,
  paging: owned.Wanted<100>,
) -> Page<FileView> {
  source = sources.find(edit tx, channel_id, source_id)
  page = tx.page<File>(Files.rows().where("source_id = {source.id}"), "id", paging.page())
  Page { items: views_of(edit tx, source, page.items), next: page.next }
}

data UploadOptions {
  replace: Bool = false,
  issued: Time? = none,
  from: Time? = none,
  to: Time? = none,
}

// An empty or misspelled `issued` would leave the file undated, so both are refused.
UploadOptions is http.Query { null_is_none = false }
const option_names: List<Text> = ["replace", "issued", "from", "to"]

fn check_option_names(request: Request) {
  query = request.target().cut('?').1 else return
  if not url.parse_query(query).all(param => option_names.has(param.name)) {
    fail error.bad_request("the query can only have replace, issued, from and to")
  }
}

// When the form's files were issued, and their `from` and `to`.
data Dating { issued: Minute, declared: Span? }

// Returns none for an undated upload.
fn UploadOptions.dating(self, now: Moment) -> Dating? {
  declared: Span? = match (@from, @to) {
    (none, none) => none
    (some(from), some(to)) =>
      minutes.between(from, to) else fail error.bad_request("to: must be after from")
    else => fail error.bad_request("from and to must be given together")
  }

  if @issued is none and declared is not none { fail error.bad_request("from and to need issued") }
  issued = try @issued
  if Moment.from_seconds(issued.minute * 60) > now + 1h * max_hours_ahead {
    fail error.bad_request("issued: can't be more than {max_hours_ahead} hours ahead")
  }

  Dating { issued: issued.minute, declared }
}

fn Dating.issue_of(self, listings: [Listing]) -> Issue {
  period = reissues.period_of(@declared, listings.map(listing => listing.span))
    else fail error.bad_request("a dated file with no listings needs from and to")
  Issue { issued: @issued, period }
}

data Uploaded is Json { items: List<FileView> }
data ParsedFile { name: Name, listings: List<Listing>, issue: Issue? }

// Saves all of the form's files, or none.
fn upload(
  _: SignedIn<Text>,
  request: Request,
  channel_id: Int,
  source_id: Int,
  options: UploadOptions,
  form: multipart.Form,
) -> Created<Uploaded> {
  // Its files are held to the `from` and `to` that were sent.
  claim before parse_files(_, dated) {
    dated?.declared?.start == options.from?.minute and dated?.declared?.end == options.to?.minute
  }

  check_option_names(request)
  dating = options.dating(Clock.now())
  files = request.compute(() => parse_files(form, dating))
  Created(channels.change(channel_id, (tx, channel) => {
    channels.mark_stale(edit tx, channel)
    source = sources.find(edit tx, channel.id, source_id)
    var items = List<File>()
    for file in files {
      // Only on request, or two weeks' files that share a name would lose one, by upload order.
      if options.replace {
        tx.execute("""
          delete from {Files.rows()} where source_id = {source.id} and name = {file.name}
          and issued_minute is not distinct from {file.issue?.issued}
          """)
      }

      items.push(add_file(edit tx, source.id, file))
    }

    check_quota(edit tx, channel)
    Uploaded { items: views_of(edit tx, source, items) }
  }))
}

fn parse_files(form: multipart.Form, dating: Dating?) -> List<ParsedFile> {
  // An upload with `from` and `to` supersedes nothing more than 12 hours outside them.
  claim if succeeds and dating?.declared is some(declared) {
    every file in result {
      if file.issue is some(issue) { schedule_file.is_near(issue.period, declared) }
    }
  }

  // A part with no file name is read as a field, even if it's a schedule.
  if not form.fields.all.is_empty() {
    fail error.bad_request("each part of the form must be a file with a name")
  }

  if form.files.is_empty() { fail error.bad_request("the form has no file") }
  var parsed = List<ParsedFile>()
  for at, file in form.files {
    name = Name.of(file.header.client_file_name)
      else fail error.bad_request("file {at + 1}: its name must be 1 to 100 characters")

    // This stands in for any bytes that couldn't be read, so two files could come to share a name.
    if name.contains("\u{fffd}") {
      fail error.bad_request("file {at + 1}: its name must be UTF-8, with no control characters")
    }

    // A form has several ways to write these, so different names could be read as the same one.
    if name.has('"') or name.has('\\') {
      fail error.bad_request(
        "file {at + 1}: its name can't have a double quote, %22 or a backslash"
      )
    }

    if parsed.any(other => other.name == name) {
      fail error.bad_request("file {at + 1}: an earlier one has the same name")
    }

    listings = schedule_file.parse(file.content, dating?.declared) catch e { fail in_file(e, name) }
    issue = dating.map(dated => dated.issue_of(listings)) catch e { fail in_file(e, name) }
    parsed.push(ParsedFile { name, listings, issue })
  }

  parsed
}

// Puts the file's name in front of the message, and of the column if it names one.
fn in_file(take fault: error.Error, name: Str) -> error.Error {
  column = error.field_of(fault)
  place = if column.is_empty() { "{name}" } else { "{name}: {column}" }
  error.with_field(fault, place)
}

fn add_file(edit tx: Tx, source_id: Int, file: ParsedFile) -> File {
  listed = reissues.period_of(none, file.listings.map(listing => listing.span))
  added = tx.execute_one<File>("""
    insert into {Files.rows()} (
      source_id, name, listing_count, first_start_minute, last_end_minute,
      issued_minute, from_minute, to_minute)
    values (
      {source_id}, {file.name}, {file.listings.size}, {listed?.start}, {listed?.end},
      {file.issue?.issued}, {file.issue?.period.start}, {file.issue?.period.end})
    on conflict do nothing returning *
    """)
    else fail error.conflict(
      "The source already has a file of that name. Add ?replace=true to replace it.",
      code: "name_taken",
    )

  _ = tx.insert_all(
    Listings.rows(),
    file.listings.map(listing => ListingRow {
      file_id: added.id,
      program_id: listing.id,
      title: listing.title,
      start_minute: listing.span.start,
      end_minute: listing.span.end,
    }),
  )

  added
}

// Listings count by their delayed ends.
pub fn check_quota(edit tx: Tx, channel: Locked) {
  window = minutes.window_at(Clock.now())
  var upcoming = 0
  for delay, alike in sources.of_channel(edit tx, channel.id).group_by(one => one.delay_minutes) {
    source_ids = alike.map(source => source.id)
    upcoming += row.required(tx.one<Int>("""
      select count(*) from {Listings.rows()} join {Files.rows()} on schedule_file.id = listing.file_id
      where source_id = any({source_ids}) and end_minute > {window.start - delay}
      """))
  }

  if upcoming > max_upcoming_listings {
    fail error.conflict(
      "A channel can have {max_upcoming_listings} upcoming listings.",
      code: "quota",
    )
  }
}

fn remove_file(_: SignedIn<Text>, channel_id: Int, source_id: Int, file_id: Int) {
  channels.change(channel_id, (tx, channel) => {
    channels.mark_stale(edit tx, channel)
    source = sources.find(edit tx, channel.id, source_id)
    tx.must_change("delete from {Files.rows()} where id = {file_id} and source_id = {source.id}")
  })
}
