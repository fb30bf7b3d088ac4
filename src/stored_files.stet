// The tables of each source's files and their listings: saving, finding, listing and removing them.
import error
import json { Json }
import sql { Row }
import server/db { Page, Tx }
import server/http { SignedIn }
import server/owned
import server/row
import server/tables
import server/verbs { Verbs }
import ./channels { Name }
import ./minutes { Minute, Span, Time }
import ./reissues { FileTimes, Issue }
import ./schedule_file { Listing }
import ./sources { Source }

// Each file on a page is compared with its source's issues, which have no quota.
const list_limits = http.Options { cpu: 10s }

// Only `times` reads the five minutes.
pub type FileRow {
  id: Int,
  name: Text,
  listing_count: Int,
  uploaded_at: Moment,
  issued_minute: Minute? = none,
  from_minute: Minute? = none,
  to_minute: Minute? = none,
  first_start_minute: Minute? = none,
  last_end_minute: Minute? = none,
}

FileRow is Row

fn FileRow.times(self) -> FileTimes {
  if @issued_minute is some(issued) {
    period = span_of(@from_minute, @to_minute) else panic("the table gives a dated file a period")
    :dated(Issue { issued, period })
  } else {
    :undated(span_of(@first_start_minute, @last_end_minute))
  }
}

fn span_of(start: Minute?, end: Minute?) -> Span? { Span { start: try start, end: try end } }

type Files {}
Files is tables.Shared { name = "schedule_file" }

pub data ListingRow is Row {
  file_id: Int,
  program_id: Text,
  title: Text,
  start_minute: Minute,
  end_minute: Minute,
}

// A listing, with its file's issue time.
pub data DatedListing is Row { row: ListingRow, issued_minute: Minute? }

type Listings {}
Listings is tables.Shared { name = "listing" }

pub fn add_routes(edit router: http.Router<Text>) {
  router.with(list_limits, group => {
    group.query("GET /channels/:channel_id/sources/:source_id/files", list_files)
  })

  router.write("DELETE /channels/:channel_id/sources/:source_id/files/:file_id", remove_file)
}

// ## Saving and removing

pub data NewFile { name: Name, listings: List<Listing>, issue: Issue? }

// A file replaces one of the same name and issue time only on request, or two weeks' files that
// share a name would lose one, by upload order.
pub fn save(edit tx: Tx, source: Source, files: [NewFile], may_replace: Bool) -> List<FileRow> {
  var saved = List<FileRow>()
  for file in files {
    if may_replace {
      tx.execute("""
        delete from {Files.rows()} where source_id = {source.id} and name = {file.name}
        and issued_minute is not distinct from {file.issue?.issued}
        """)
    }

    saved.push(insert_file(edit tx, source.id, file))
  }

  saved
}

fn insert_file(edit tx: Tx, source_id: Int, file: NewFile) -> FileRow {
  listed = minutes.enclosing(file.listings.map(listing => listing.span))
  added = tx.execute_one<FileRow>("""
    insert into {Files.rows()} (
      source_id, name, listing_count, first_start_minute, last_end_minute,
      issued_minute, from_minute, to_minute)
    values (
      {source_id}, {file.name}, {file.listings.size}, {listed?.start}, {listed?.end},
      {file.issue?.issued}, {file.issue?.period.start}, {file.issue?.period.end})
    on conflict do nothing returning *
    """)
    else fail error.conflict(
      "The source already has a file of that name. Add ?replace=true to replace it.",
      code: "name_taken",
    )

  _ = tx.insert_all(
    Listings.rows(),
    file.listings.map(listing => ListingRow {
      file_id: added.id,
      program_id: listing.id,
      title: listing.title,
      start_minute: listing.span.start,
      end_minute: listing.span.end,
    }),
  )

  added
}

fn remove_file(_: SignedIn<Text>, channel_id: Int, source_id: Int, file_id: Int) {
  channels.change(channel_id, (tx, channel) => {
    channels.mark_stale(edit tx, channel)
    source = sources.find(edit tx, channel.id, source_id)
    tx.must_change("delete from {Files.rows()} where id = {file_id} and source_id = {source.id}")
  })
}

// ## Finding, by the times that were sent

// Returns the source's listings that have a minute in the span.
pub fn find_listings(edit tx: Tx, source: Source, span: Span) -> List<DatedListing> {
  tx.all<DatedListing>("""
    select listing.*, issued_minute
    from {Listings.rows()} join {Files.rows()} on schedule_file.id = file_id
    where source_id = {source.id} and end_minute > {span.start} and start_minute < {span.end}
    """)
}

// Returns the source's issues whose periods have a minute in the span.
pub fn find_issues(edit tx: Tx, source: Source, span: Span) -> List<Issue> {
  tx.all<Issue>("""
    select issued_minute as issued, from_minute as start, to_minute as end from {Files.rows()}
    where source_id = {source.id} and to_minute > {span.start} and from_minute < {span.end}
    """)
}

pub fn count_listings_ending_after(edit tx: Tx, source_ids: [Int], minute: Int) -> Int {
  row.required(tx.one<Int>("""
    select count(*) from {Listings.rows()} join {Files.rows()} on schedule_file.id = listing.file_id
    where source_id = any({source_ids}) and end_minute > {minute}
    """))
}

// ## Showing

pub data FileView is Json {
  id: Int,
  name: Text,
  listing_count: Int,
  uploaded_at: Moment,
  issued: Time?,
  from: Time?,
  to: Time?,
  is_superseded: Bool,
}

pub fn views_of(edit tx: Tx, source: Source, files: [FileRow]) -> List<FileView> {
  times = files.map(file => file.times())
  whole = minutes.enclosing(times.filter_map(one => one.span()))
  rivals = if whole is some(span) { find_issues(edit tx, source, span) } else { List<Issue>() }
  flags = reissues.are_superseded(times, rivals)
  List.filled_by(files.size, at => files[at].view(flags[at]))
}

fn FileRow.view(self, is_superseded: Bool) -> FileView {
  issue = @times().issue()
  FileView {
    id: @id,
    name: @name,
    listing_count: @listing_count,
    uploaded_at: @uploaded_at,
    issued: issue.map(own => Time { minute: own.issued }),
    from: issue.map(own => Time { minute: own.period.start }),
    to: issue.map(own => Time { minute: own.period.end }),
    is_superseded,
  }
}

fn list_files(
  _: SignedIn<Text>,
  edit tx: Tx,
  channel_id: Int,
  source_id: Int,
  paging: owned.Wanted<100>,
) -> Page<FileView> {
  source = sources.find(edit tx, channel_id, source_id)
  page = tx.page<FileRow>(Files.rows().where("source_id = {source.id}"), "id", paging.page())
  Page { items: views_of(edit tx, source, page.items), next: page.next }
}
