// Turns a merge into the rows that are saved, and proves that they keep its rules.
part of schedule

// ## The rules, in terms of rows

spec fn is_filler(row: EntryRow) -> Bool {
  row.kind == :no_listing
    and row.title == "No listing"
    and row.source is none
    and row.program_id is none
    and row.program_start_minute is none
    and row.program_end_minute is none
    and row.issued_minute is none
}

// Whether the row, which begins at `start`, has the program's title and identity and lies inside
// it.
spec fn is_piece_of(start: Int, row: EntryRow, program: Program) -> Bool {
  row.title == program.title
    and row.program_id == some(program.id)
    and row.program_start_minute == some(program.span.start)
    and row.program_end_minute == some(program.span.end)
    and row.issued_minute == program.issued
    and program.span.start <= start
    and row.end_minute <= program.span.end
    and match program.origin {
      :pin => row.kind == :pin and row.source is none
      :feed(_, source) => row.kind == :feed and row.source == some(source)
    }
}

spec fn is_piece_of_pin(start: Int, row: EntryRow, id: Int, pin: Pin) -> Bool {
  row.kind == :pin
    and row.title == pin.title
    and row.source is none
    and row.program_id == some("{id}")
    and row.program_start_minute == some(pin.start_minute)
    and row.program_end_minute == some(pin.end_minute)
    and row.issued_minute is none
    and pin.start_minute <= start
    and row.end_minute <= pin.end_minute
}

spec fn is_pinned(pins: Map<Int, Pin>, minute: Int) -> Bool {
  any _, pin in pins { pin.start_minute <= minute < pin.end_minute }
}

spec fn length_if_piece(start: Int, row: EntryRow, program: Program) -> Int {
  if is_piece_of(start, row, program) { row.end_minute - start } else { 0 }
}

// A row names its source, but not the rank. So it tells programs apart only if a name has one rank.
spec fn has_one_rank(listed: [Program], program: Program) -> Bool {
  :feed(rank, source) = program.origin else return false
  every other in listed {
    if other.origin is :feed(other_rank, other_source) and other_source == source {
      other_rank == rank
    }
  }
}

// ## Merging

// Returns the window's entries, keyed by the minute that they start at.
fn merged_rows(
  window: Span,
  take listed: List<Program>,
  issues: Issues,
  pins: Map<Int, Pin>,
) -> Map<Int, EntryRow> {
  // No gaps, no double-booked minutes, and nothing outside the window.
  claim every minute: Int {
    result.entry_list().count(row => row.key <= minute < row.value.end_minute)
      == if covers(window, minute) { 1 } else { 0 }
  }

  claim every start, row in result { start < row.end_minute }

  // A pinned minute never goes to a feed or to filler.
  claim every start, row in result {
    every minute in start..row.end_minute {
      if is_pinned(pins, minute) { row.kind == :pin }
    }
  }

  // A listed minute never goes to filler, or to a source that its own outranks.
  claim every start, row in result {
    every minute in start..row.end_minute {
      every rival in old listed {
        if merge.still_covers(issues, rival, minute) and not is_pinned(pins, minute) {
          any winner in old listed {
            is_piece_of(start, row, winner) and not merge.outranks(rival.origin, winner.origin)
          }
        }
      }
    }
  }

  // No minute shows a source's listing when a later issue of that source has it in its period.
  claim every start, row in result {
    every minute in start..row.end_minute {
      if row.source is some(source) and issues.get(source) is some(own) {
        every issue in own {
          if covers(issue.period, minute) {
            row.issued_minute is some(issued) and issued >= issue.issued
          }
        }
      }
    }
  }

  // A program's pieces add up to exactly the minutes that it kept.
  claim every program in old listed {
    if has_one_rank(old listed, program) {
      result.entry_list().sum(row => length_if_piece(row.key, row.value, program))
        == range_list(window.start, window.end).count(
          minute => merge.keeps(old listed, issues, program, minute) and not is_pinned(pins, minute)
        )
    }
  }

  // A row is filler, or a piece of one of the programs or pins.
  claim every start, row in result {
    is_filler(row)
      or (any program in old listed { is_piece_of(start, row, program) })
      or (any id, pin in pins { is_piece_of_pin(start, row, id, pin) })
  }

  programs = with_pins(listed, pins)
  entries = merge.merge(window, programs, issues)
  rows = rows_of(entries)
  prove every program in old listed { programs.has(program) }
  prove every id, pin in pins { programs.has(program_of(id, pin)) }
  prove every minute: Int {
    is_pinned(pins, minute)
      == any program in programs[(old listed).size..] { covers(program.span, minute) }
  }

  prove every program in old listed {
    if has_one_rank(old listed, program) {
      rows.entry_list().sum(row => length_if_piece(row.key, row.value, program))
        == merge.total_of_pieces(entries, program)
    }
  }

  prove every program in old listed {
    if has_one_rank(old listed, program) {
      every minute: Int {
        merge.keeps(programs, issues, program, minute)
          == (merge.keeps(old listed, issues, program, minute) and not is_pinned(pins, minute))
      }
    }
  }

  rows
}

// The order that programs and issues were uploaded or fetched in makes no difference.
pub proof fn order_is_ignored(
  window: Span,
  listed: List<Program>,
  shuffled: List<Program>,
  issues: Issues,
  shuffled_issues: Issues,
  pins: Map<Int, Pin>,
) {
  require is_permutation(listed, shuffled), merge.are_reordered(issues, shuffled_issues)
  claim merged_rows(window, listed, issues, pins)
    == merged_rows(window, shuffled, shuffled_issues, pins)

  merge.order_is_ignored(
    window,
    with_pins(listed, pins),
    with_pins(shuffled, pins),
    issues,
    shuffled_issues,
  )
}

fn with_pins(take listed: List<Program>, pins: Map<Int, Pin>) -> List<Program> {
  claim result == old listed + pins.entry_list().map(pin => program_of(pin.key, pin.value))

  listed.append(pins.entry_list().map(pin => program_of(pin.key, pin.value)))
  listed
}

fn program_of(id: Int, pin: Pin) -> Program {
  span = Span { start: pin.start_minute, end: pin.end_minute }
  Program { origin: :pin, id: "{id}", title: pin.title, span }
}

fn rows_of(entries: [Entry]) -> Map<Int, EntryRow> {
  proved require entries.all_distinct(entry => Int(entry.span.start))
  claim result.size == entries.size
  claim every i, row in result.entry_list() {
    row.key == entries[i].span.start and row.value == row_of(entries[i])
  }

  Map.of(entries, entry => (Int(entry.span.start), row_of(entry)))
}

fn row_of(entry: Entry) -> EntryRow {
  end_minute = entry.span.end
  program = entry.program
    else return EntryRow { end_minute, kind: :no_listing, title: "No listing" }
  EntryRow {
    end_minute,
    kind: if program.origin is :pin { :pin } else { :feed },
    title: program.title,
    source: if program.origin is :feed(_, source) { some(source) } else { none },
    program_id: program.id,
    program_start_minute: program.span.start,
    program_end_minute: program.span.end,
    issued_minute: program.issued,
  }
}
