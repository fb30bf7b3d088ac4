// Compares the server with a plain model of SPEC.md and NOTES.md, over drawn actions. The model
// uses none of the server's code or types.
import json { Json }
import keys
import time
import server/scenarios { TestClient, becomes_true, day, kill, start, wait }
import ./desk { new_channel, signed_in, with_server }

with scenarios
with Keys, keys.KeyChecks = desk.fake_keys()

// ## What's drawn

// Minutes are counted from the first window's start. These lie on and around the edges of the first
// few windows, and are few enough that programs often touch, overlap and tie.
const marks = [-60, 0, 1, 1_439, 1_440, 1_441, 2_000, 2_880, 3_000, 40_319, 40_320, 41_000, 43_201]

type Mark = Int where 0 <= it < 12
type Pick = Int where 0 <= it <= 3
type Label = film | news
data Sketch { first: Mark, extra_marks: Mark, id: Label, title: Label }
type Sketches = List<Sketch> where it.size <= 4
type FileName = a | b
data Upload { source: Pick, name: FileName, lines: Sketches, replaces: Bool }

// A Pick of a source, a file or a pin is its position.
type Action =
  | add_source(name: Pick)
  | remove_source(source: Pick)
  | move_to_top(source: Pick)
  | upload(Upload)
  | remove_file(source: Pick, file: Pick)
  | add_pin(Sketch)
  | remove_pin(pin: Pick)
  | merge
  | restart
  | next_day

data Step { is_on_second: Bool, action: Action }
type Steps = List<Step> where it.size <= 16

// ## The model

data Showing { id: Text, title: Text, start: Int, end: Int }
data File { id: Int, name: Text, programs: List<Showing> }
data Source { id: Int, name: Text, files: List<File> = [] }

data Entry is Json {
  start: Text,
  end: Text,
  kind: Text,
  title: Text,
  source: Text? = none,
  program_id: Text? = none,
  program_start: Text? = none,
  program_end: Text? = none,
}

data Timeline is Json { start: Text, end: Text, is_stale: Bool, entries: List<Entry> }

// Sources are in order of rank, and `timeline` is what the last merge left.
data Channel {
  path: Text,
  sources: List<Source> = [],
  pins: List<Showing> = [],
  timeline: Timeline = Timeline { start: "", end: "", is_stale: false, entries: [] },
}

// 1_803_859_200 is the start of 2027-03-01.
fn stamp(minute: Int) -> Text {
  "{time.Timestamp.of(Moment.from_seconds(1_803_859_200 + minute * 60))}"
}

fn Sketch.showing(self) -> Showing {
  last = @first + 1 + @extra_marks % (marks.size - 1 - @first)
  Showing { id: @id.name, title: "The {@title.name}", start: marks[@first], end: marks[last] }
}

fn Showing.covers(self, minute: Int) -> Bool { @start <= minute < @end }

fn Showing.entry(self, kind: Str, source: Text?) -> Entry {
  Entry {
    start: "",
    end: "",
    kind,
    title: @title,
    source,
    program_id: @id,
    program_start: stamp(@start),
    program_end: stamp(@end),
  }
}

// Returns what the minute shows, as an entry with no start or end.
fn Channel.shown_at(self, minute: Int) -> Entry {
  for pin in @pins {
    if pin.covers(minute) { return pin.entry("pin", none) }
  }

  for source in @sources {
    on_air = source.files.flat_map(file => file.programs).filter(one => one.covers(minute))
    if on_air.min_by(one => (-one.start, one.end, one.id[..], one.title[..])) is some(winner) {
      return winner.entry("feed", source.name)
    }
  }

  Entry { start: "", end: "", kind: "no_listing", title: "No listing" }
}

fn Channel.merge(edit self, today: Int) {
  (first, end) = (today * 1_440, (today + 28) * 1_440)
  @pins.retain(pin => pin.end > first)

  // What's shown can only change at a mark.
  var entries = List<Entry>(), since = first
  for minute in marks.filter(mark => first < mark < end) + [end] {
    if minute == end or @shown_at(minute) != @shown_at(since) {
      entries.push(Entry { ..@shown_at(since), start: stamp(since), end: stamp(minute) })
      since = minute
    }
  }

  @timeline = Timeline { start: stamp(first), end: stamp(end), is_stale: false, entries }
}

// ## Acting on both

fn Channel.act(edit self, editor: TestClient, action: Action, today: Int) {
  match action {
    :add_source(name) => @add_source(editor, "source {name}")
    :remove_source(at) => if at < @sources.size {
      expect editor.delete("{@path}/sources/{@sources.remove(at).id}").status() == 204
      @timeline.is_stale = true
    }
    :move_to_top(at) => if at < @sources.size {
      moved = @sources.remove(at)
      @sources.insert(0, moved)
      expect desk.rank(editor, @path, @sources.map(source => source.id)).status() == 200
      @timeline.is_stale = true
    }
    :upload(upload) => if upload.source < @sources.size { @upload(editor, upload) }
    :remove_file(at, file_at) => if at < @sources.size and file_at < @sources[at].files.size {
      id = @sources[at].files.remove(file_at).id
      expect editor.delete("{@path}/sources/{@sources[at].id}/files/{id}").status() == 204
      @timeline.is_stale = true
    }
    :add_pin(sketch) => @add_pin(editor, sketch.showing(), today)
    :remove_pin(at) => if at < @pins.size {
      expect editor.delete("{@path}/pins/{@pins.remove(at).id}").status() == 204
      @merge(today)
    }
    :merge => {
      @merge(today)
      expect editor.post("{@path}/merge", "").int_at("entry_count") == @timeline.entries.size
    }
    :restart | :next_day => panic("it isn't done to one channel")
  }
}

fn Channel.add_source(edit self, editor: TestClient, name: Str) {
  is_taken = @sources.any(source => source.name == name)
  reply = editor.post("{@path}/sources", desk.named(name))
  expect reply.status() == if is_taken { 409 } else { 201 }
  if is_taken { return }

  @sources.push(Source { id: reply.int_at("id"), name })
  @timeline.is_stale = true
}

fn Channel.upload(edit self, editor: TestClient, upload: Upload) {
  edit source = @sources[upload.source]
  (name, programs) = ("{upload.name.name}.csv", upload.lines.map(line => line.showing()))
  lines = programs.map(one => "{one.id},{one.title},{stamp(one.start)},{stamp(one.end)}\n").join("")
  path = "{@path}/sources/{source.id}/files{if upload.replaces { "?replace=true" } else { "" }}"
  is_refused = source.files.any(file => file.name == name) and not upload.replaces
  reply = desk.upload(editor, path, [(name, lines)])
  expect reply.status() == if is_refused { 409 } else { 201 }
  if is_refused { return }

  source.files.retain(file => file.name != name)
  source.files.push(File { id: reply.int_at("items.0.id"), name, programs })
  @timeline.is_stale = true
}

fn Channel.add_pin(edit self, editor: TestClient, pin: Showing, today: Int) {
  overlaps = @pins.any(other => other.covers(pin.start) or pin.covers(other.start))
  status = if pin.end <= today * 1_440 { 400 } else if overlaps { 409 } else { 201 }
  body =
    json.object().put("title", pin.title).put("start", stamp(pin.start)).put("end", stamp(pin.end))
  reply = editor.post("{@path}/pins", body.finish())
  expect reply.status() == status
  if status != 201 { return }

  @pins.push(Showing { ..pin, id: "{reply.int_at("id")}" })
  @pins.sort_by(one => one.start)
  @merge(today)
}

// ## Comparing

data Items<T> { items: List<T> }

Items<T: Json> is Json
data SourceView is Json { id: Int, name: Text, rank: Int }
data FileView is Json { id: Int, name: Text, listing_count: Int }
data PinView is Json { id: Int, title: Text, start: Text, end: Text }

fn Channel.expect_same(self, editor: TestClient) {
  expect json.decode<Timeline>(editor.get("{@path}/timeline").body) == @timeline

  pins = json.decode<Items<PinView>>(editor.get("{@path}/pins").body).items
  expect pins.map(pin => ("{pin.id}", pin.title, pin.start, pin.end))
    == @pins.map(pin => (pin.id, pin.title, stamp(pin.start), stamp(pin.end)))

  sources = json.decode<Items<SourceView>>(editor.get("{@path}/sources").body).items
  expect sources.size == @sources.size
  for at, source in @sources {
    expect sources[at] == SourceView { id: source.id, name: source.name, rank: at + 1 }
    expect json.decode<Items<FileView>>(editor.get("{@path}/sources/{source.id}/files").body).items
      == source.files.map(file => FileView {
        id: file.id,
        name: file.name,
        listing_count: file.programs.size,
      })
  }
}

// A channel begins with pins and with sources that disagree, so that even a short run has
// something to spoil. Both channels use the same names.
fn busy_channel(editor: TestClient, name: Str, drawn: [Sketch; 6]) -> Channel {
  var channel = Channel { path: new_channel(editor, name) }
  for at in 0..3 {
    channel.add_source(editor, "source {at}")
    film = Sketch { first: 2 + at, extra_marks: 3, id: :film, title: :film }
    lines: List<Sketch> = [film, drawn[at], drawn[at + 3]]
    channel.upload(editor, Upload { source: at, name: :a, lines, replaces: false })
  }

  for first in [3, 10] {
    channel.add_pin(editor, Sketch { first, extra_marks: 0, id: :news, title: :news }.showing(), 0)
  }

  channel
}

test "the routes agree with a plain model, whatever is uploaded, ranked, removed and pinned" (
  drawn: [Sketch; 6],
  steps: Steps,
) {
  set_time_limit(5m)
  with_server(() => {
    editor = signed_in("admin")
    var channels = [busy_channel(editor, "One", drawn), busy_channel(editor, "Two", drawn)]
    var today = 0

    // The last merges show whatever the other steps left waiting.
    for step in steps + [false, true].map(is_on_second => Step { is_on_second, action: :merge }) {
      match step.action {
        :restart => {
          kill()
          start([])
        }
        :next_day => {
          kill()
          wait(day)
          start([])
          today += 1
          for edit channel in channels {
            channel.merge(today)
            expect becomes_true(1m, () => {
              editor.get("{channel.path}/timeline").text_at("start") == channel.timeline.start
            })
          }
        }
        else => channels[Int(step.is_on_second)].act(editor, step.action, today)
      }

      for channel in channels { channel.expect_same(editor) }
    }
  })
}
