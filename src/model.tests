// Compares the server with a plain model of SPEC.md and NOTES.md, over drawn actions. The model
// uses none of the server's code or types.
import json { Json }
import keys
import time
import server/scenarios { TestClient, becomes_true, day, kill, start, wait }
import ./desk { files_of, new_channel, signed_in, with_server }

with scenarios
with Keys, keys.KeyChecks = desk.fake_keys()

// ## What's drawn

// Minutes are counted from the first window's start. These lie on and around the edges of the first
// few windows, and are few enough that programs often touch, overlap and tie.
const near_marks = [
  -60, 0, 1, 1_439, 1_440, 1_441, 2_000, 2_880, 3_000, 40_319, 40_320, 41_000, 43_201,
]

const end_of_9999 = 4_193_307_359
const marks: List<Int> = near_marks + [end_of_9999 - 29, end_of_9999]
const delays = [0, 1, 60, 1_440]

type Mark = Int where 0 <= it < 14
type Pick = Int where 0 <= it <= 3
type Label = film | news
data Sketch { first: Mark, extra_marks: Mark, id: Label, title: Label }
type Sketches = List<Sketch> where it.size <= 4
type FileName = a | b

// `days_ago` gives the issue time, and `period` gives `from` and `to`.
data Dating { days_ago: Pick, period: Sketch? }

data Upload {
  source: Pick,
  name: FileName,
  lines: Sketches,
  replaces: Bool,
  dating: Dating? = none,
}

// A Pick of a source, a file, a pin or a delay is its position.
type Action =
  | add_source(name: Pick, delay: Pick)
  | remove_source(source: Pick)
  | move_to_top(source: Pick)
  | set_delay(source: Pick, delay: Pick)
  | upload(Upload)
  | remove_file(source: Pick, file: Pick)
  | add_pin(Sketch)
  | remove_pin(pin: Pick)
  | merge
  | restart
  | next_day

data Step { is_on_second: Bool, action: Action }
type Reissues = List<Dating> where it.size <= 6
type Steps = List<Step> where it.size <= 16

// ## The model

data Showing { id: Text, title: Text, start: Int, end: Int }
data Issue { issued: Int, from: Int, to: Int }
data File { id: Int, name: Text, programs: List<Showing>, issue: Issue? }
data Source { id: Int, name: Text, delay: Int, files: List<File> = [] }

data Entry is Json {
  start: Text,
  end: Text,
  kind: Text,
  title: Text,
  source: Text? = none,
  program_id: Text? = none,
  program_start: Text? = none,
  program_end: Text? = none,
  issued: Text? = none,
}

data Timeline is Json { start: Text, end: Text, is_stale: Bool, entries: List<Entry> }

// Sources are in order of rank, and `timeline` is what the last merge left.
data Channel {
  path: Text,
  sources: List<Source> = [],
  pins: List<Showing> = [],
  timeline: Timeline = Timeline { start: "", end: "", is_stale: false, entries: [] },
}

// 1_803_859_200 is the start of 2027-03-01.
fn stamp(minute: Int) -> Text {
  "{time.Timestamp.of(Moment.from_seconds(1_803_859_200 + minute * 60))}"
}

fn Sketch.showing(self) -> Showing {
  last = @first + 1 + @extra_marks % (marks.size - 1 - @first)
  Showing { id: @id.name, title: "The {@title.name}", start: marks[@first], end: marks[last] }
}

fn Showing.covers(self, minute: Int) -> Bool { @start <= minute < @end }

fn Showing.entry(self, kind: Str, source: Text?, delay: Int) -> Entry {
  Entry {
    start: "",
    end: "",
    kind,
    title: @title,
    source,
    program_id: @id,
    program_start: stamp(@start + delay),
    program_end: stamp(min(@end + delay, end_of_9999)),
  }
}

fn Source.supersedes(self, file: File, minute: Int) -> Bool {
  @files.any(other => {
    other.issue is some(later)
      and later.from <= minute < later.to
      and (file.issue is none or (file.issue is some(own) and own.issued < later.issued))
  })
}

fn Source.is_superseded(self, file: File) -> Bool {
  from = file.issue?.from else file.programs.map(one => one.start).min() else return false
  to = file.issue?.to else file.programs.map(one => one.end).max() else return false
  marks.all(mark => mark < from or mark >= to or @supersedes(file, mark))
}

// Returns what the minute shows, as an entry with no start or end.
fn Channel.shown_at(self, minute: Int) -> Entry {
  for pin in @pins {
    if pin.covers(minute) { return pin.entry("pin", none, 0) }
  }

  for source in @sources {
    // A delayed source shows what its files say of an earlier minute.
    sent = minute - source.delay
    files = source.files.filter(file => not source.supersedes(file, sent))
    on_air = files.flat_map(file => file.programs).filter(one => one.covers(sent))
    if on_air.min_by(one => (-one.start, one.end, one.id[..], one.title[..])) is some(winner) {
      file = files.first_where(file => file.programs.has(winner)) else panic("it came from one")
      return Entry {
        ..winner.entry("feed", source.name, source.delay),
        issued: file.issue.map(own => stamp(own.issued)),
      }
    }
  }

  Entry { start: "", end: "", kind: "no_listing", title: "No listing" }
}

fn Channel.merge(edit self, today: Int) {
  (first, end) = (today * 1_440, (today + 28) * 1_440)
  @pins.retain(pin => pin.end > first)

  // What's shown can only change at a mark, or at a delay after one.
  edges = marks.flat_map(mark => delays.map(delay => mark + delay)).sorted()
  var entries = List<Entry>(), since = first
  for minute in edges.filter(edge => first < edge < end) + [end] {
    if minute == end or @shown_at(minute) != @shown_at(since) {
      entries.push(Entry { ..@shown_at(since), start: stamp(since), end: stamp(minute) })
      since = minute
    }
  }

  @timeline = Timeline { start: stamp(first), end: stamp(end), is_stale: false, entries }
}

// ## Acting on both

fn Channel.act(edit self, editor: TestClient, action: Action, today: Int) {
  match action {
    :add_source(name, delay) => @add_source(editor, "source {name}", delays[delay])
    :remove_source(at) => if at < @sources.size {
      expect editor.delete("{@path}/sources/{@sources.remove(at).id}").status() == 204
      @timeline.is_stale = true
    }
    :move_to_top(at) => if at < @sources.size {
      moved = @sources.remove(at)
      @sources.insert(0, moved)
      expect desk.rank(editor, @path, @sources.map(source => source.id)).status() == 200
      @timeline.is_stale = true
    }
    :set_delay(at, delay) => if at < @sources.size {
      @sources[at].delay = delays[delay]
      expect desk.set_delay(editor, @path, @sources[at].id, delays[delay]).status() == 200
      @timeline.is_stale = true
    }
    :upload(upload) => if upload.source < @sources.size { @upload(editor, upload) }
    :remove_file(at, file_at) => if at < @sources.size and file_at < @sources[at].files.size {
      id = @sources[at].files.remove(file_at).id
      expect editor.delete("{files_of(@path, @sources[at].id)}/{id}").status() == 204
      @timeline.is_stale = true
    }
    :add_pin(sketch) => @add_pin(editor, sketch.showing(), today)
    :remove_pin(at) => if at < @pins.size {
      expect editor.delete("{@path}/pins/{@pins.remove(at).id}").status() == 204
      @merge(today)
    }
    :merge => {
      @merge(today)
      expect editor.post("{@path}/merge", "").int_at("entry_count") == @timeline.entries.size
    }
    :restart | :next_day => panic("it isn't done to one channel")
  }
}

fn Channel.add_source(edit self, editor: TestClient, name: Str, delay: Int) {
  is_taken = @sources.any(source => source.name == name)
  body = json.object().put("name", name).put("delay_minutes", delay)
  reply = editor.post("{@path}/sources", body.finish())
  expect reply.status() == if is_taken { 409 } else { 201 }
  if is_taken { return }

  @sources.push(Source { id: reply.int_at("id"), name, delay })
  @timeline.is_stale = true
}

fn Dating.issued(self) -> Int { -1_440 * @days_ago }

fn Dating.query(self) -> Text {
  period = @period.map(sketch => sketch.showing()) else return "issued={stamp(@issued())}"
  "issued={stamp(@issued())}&from={stamp(period.start)}&to={stamp(period.end)}"
}

// Returns none if a file of these programs can't be dated in this way.
fn Dating.issue(self, programs: [Showing]) -> Issue? {
  var spans = copy programs
  if @period.map(sketch => sketch.showing()) is some(period) {
    if not programs.all(one => marks.any(mark => one.covers(mark) and period.covers(mark))) {
      return none
    }

    if programs.any(one => period.start - one.start > 720 or one.end - period.end > 720) {
      return none
    }

    spans.push(period)
  }

  Issue {
    issued: @issued(),
    from: try spans.map(one => one.start).min(),
    to: try spans.map(one => one.end).max(),
  }
}

fn Channel.upload(edit self, editor: TestClient, upload: Upload) {
  edit source = @sources[upload.source]
  (name, programs) = ("{upload.name.name}.csv", upload.lines.map(line => line.showing()))
  lines = programs.map(one => "{one.id},{one.title},{stamp(one.start)},{stamp(one.end)}\n").join("")
  var options = List<Text>(), issue: Issue? = none
  if upload.replaces { options.push("replace=true") }
  if upload.dating is some(dating) {
    options.push(dating.query())
    issue = dating.issue(programs)
  }

  holder =
    source.files.find_where(file => file.name == name and file.issue?.issued == issue?.issued)
  is_faulty = upload.dating is not none and issue is none
  status = if is_faulty {
    400
  } else if holder is not none and not upload.replaces {
    409
  } else {
    201
  }

  reply = desk.upload(editor, "{files_of(@path, source.id)}?{options.join("&")}", [(name, lines)])
  expect reply.status() == status
  if status != 201 { return }

  if holder is some(at) { _ = source.files.remove(at) }
  file = File { id: reply.int_at("items.0.id"), name, programs, issue }
  source.files.push(copy file)
  expect json.decode<Items<FileView>>(reply.body).items == [source.view_of(file)]
  @timeline.is_stale = true
}

fn Channel.add_pin(edit self, editor: TestClient, pin: Showing, today: Int) {
  overlaps = @pins.any(other => other.covers(pin.start) or pin.covers(other.start))
  status = if pin.end <= today * 1_440 { 400 } else if overlaps { 409 } else { 201 }
  body =
    json.object().put("title", pin.title).put("start", stamp(pin.start)).put("end", stamp(pin.end))
  reply = editor.post("{@path}/pins", body.finish())
  expect reply.status() == status
  if status != 201 { return }

  @pins.push(Showing { ..pin, id: "{reply.int_at("id")}" })
  @pins.sort_by(one => one.start)
  @merge(today)
}

// ## Comparing

data Items<T> { items: List<T> }

Items<T: Json> is Json
data SourceView is Json { id: Int, name: Text, rank: Int, delay_minutes: Int }
data PinView is Json { id: Int, title: Text, start: Text, end: Text }

data FileView is Json {
  id: Int,
  name: Text,
  listing_count: Int,
  issued: Text?,
  from: Text?,
  to: Text?,
  is_superseded: Bool,
}

fn Source.view_of(self, file: File) -> FileView {
  FileView {
    id: file.id,
    name: file.name,
    listing_count: file.programs.size,
    issued: file.issue.map(own => stamp(own.issued)),
    from: file.issue.map(own => stamp(own.from)),
    to: file.issue.map(own => stamp(own.to)),
    is_superseded: @is_superseded(file),
  }
}

fn Channel.expect_same(self, editor: TestClient) {
  expect json.decode<Timeline>(editor.get("{@path}/timeline").body) == @timeline

  pins = json.decode<Items<PinView>>(editor.get("{@path}/pins").body).items
  expect pins.map(pin => ("{pin.id}", pin.title, pin.start, pin.end))
    == @pins.map(pin => (pin.id, pin.title, stamp(pin.start), stamp(pin.end)))

  sources = json.decode<Items<SourceView>>(editor.get("{@path}/sources").body).items
  expect sources.size == @sources.size
  for at, source in @sources {
    expect sources[at]
      == SourceView { id: source.id, name: source.name, rank: at + 1, delay_minutes: source.delay }
    expect json.decode<Items<FileView>>(editor.get(files_of(@path, source.id)).body).items
      == source.files.map(file => source.view_of(file))
  }
}

// This goes by what the server says of each file, and not by the model's rule.
fn Channel.expect_superseded_files_are_spare(self, editor: TestClient) {
  for source in @sources {
    files = files_of(@path, source.id)
    for file in json.decode<Items<FileView>>(editor.get(files).body).items {
      if file.is_superseded { expect editor.delete("{files}/{file.id}").status() == 204 }
    }
  }

  expect editor.post("{@path}/merge", "").status() == 200
  expect json.decode<Timeline>(editor.get("{@path}/timeline").body) == @timeline
}

// A channel begins with pins and with sources that disagree, so that even a short run has
// something to spoil. Its sources may be delayed, and the first two may have reissues. Both
// channels use the same names.
fn busy_channel(
  editor: TestClient,
  name: Str,
  drawn: [Sketch; 6],
  reissues: Reissues,
  delayed: [Pick; 3],
) -> Channel {
  var channel = Channel { path: new_channel(editor, name) }
  for at in 0..3 {
    channel.add_source(editor, "source {at}", delays[delayed[at]])
    film = Sketch { first: 2 + at, extra_marks: 3, id: :film, title: :film }
    lines: List<Sketch> = [film, drawn[at], drawn[at + 3]]
    channel.upload(editor, Upload { source: at, name: :a, lines, replaces: false })
  }

  for at, dating in reissues {
    lines: List<Sketch> = if at % 3 == 2 { [] } else { [drawn[at]] }
    channel.upload(editor, Upload { source: at / 4, name: :a, lines, replaces: false, dating })
  }

  for first in [3, 10] {
    channel.add_pin(editor, Sketch { first, extra_marks: 0, id: :news, title: :news }.showing(), 0)
  }

  channel
}

test "the routes agree with a plain model, whatever is uploaded, ranked, delayed, removed and pinned" (
  drawn: [Sketch; 6],
  reissues: Reissues,
  delayed: [[Pick; 3]; 2],
  steps: Steps,
) {
  set_time_limit(5m)
  with_server(() => {
    editor = signed_in("admin")
    var channels = [
      busy_channel(editor, "One", drawn, reissues, delayed[0]),
      busy_channel(editor, "Two", drawn, reissues.reversed(), delayed[1]),
    ]
    var today = 0

    // The last merges show whatever the other steps left waiting.
    for step in steps + [false, true].map(is_on_second => Step { is_on_second, action: :merge }) {
      match step.action {
        :restart => {
          kill()
          start([])
        }
        :next_day => {
          kill()
          wait(day)
          start([])
          today += 1
          for edit channel in channels {
            channel.merge(today)
            expect becomes_true(1m, () => {
              editor.get("{channel.path}/timeline").text_at("start") == channel.timeline.start
            })
          }
        }
        else => channels[Int(step.is_on_second)].act(editor, step.action, today)
      }

      for channel in channels { channel.expect_same(editor) }
    }

    for channel in channels { channel.expect_superseded_files_are_spare(editor) }
  })
}

type Datings = List<Dating> where 1 <= it.size <= 3

test "any file is superseded just when the model says, and removing it then changes no timeline" (
  undated: [Sketch; 4],
  issues: Datings,
  delay: Pick,
) {
  set_time_limit(5m)
  with_server(() => {
    editor = signed_in("admin")
    var channel = Channel { path: new_channel(editor, "One") }
    channel.add_source(editor, "feed", delays[delay])

    // One undated file comes before the issues, and one after.
    channel.upload(editor, Upload { source: 0, name: :a, lines: undated[..1], replaces: false })
    for at, dating in issues {
      lines: List<Sketch> = if dating.period is none { [undated[at + 1]] } else { [] }
      channel.upload(editor, Upload { source: 0, name: :a, lines, replaces: true, dating })
    }

    channel.upload(editor, Upload { source: 0, name: :b, lines: undated[1..3], replaces: false })
    channel.act(editor, :merge, 0)
    channel.expect_same(editor)
    channel.expect_superseded_files_are_spare(editor)
  })
}
