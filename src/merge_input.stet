// What a merge reads: a channel's listings and issues, each moved by its own source's delay.
import server/db { Tx }
import ./channels { Locked }
import ./merge { Issues, Program }
import ./minutes { Span, is_delayed }
import ./reissues
import ./sources { Source }
import ./stored_files { DatedListing }

// Returns the programs of all the channel's sources that have a minute in the window, once they're
// delayed.
pub fn programs_in(edit tx: Tx, channel: Locked, window: Span) -> List<Program> {
  // Each of the channel's sources is asked for the listings that its delay puts in the window, and
  // no other source is.
  claim before stored_files.find_listings(_, source, span) {
    is_delayed(span, source.delay_minutes, window)
      and any sources.of_channel(_, channel_id) returned ranked {
        channel_id == channel.id and ranked.has(source)
      }
  }

  claim if succeeds {
    any sources.of_channel(_, channel_id) returned ranked {
      channel_id == channel.id
        and every source in ranked { stored_files.find_listings(_, source, _) returned _ }
    }
  }

  // Every listing that's found becomes a program with its own source's rank and delay.
  claim if succeeds {
    every stored_files.find_listings(_, source, _) returned listings {
      every listing in listings {
        any program in result { is_listed_as(program, source, listing) }
      }
    }
  }

  // There are no other programs.
  claim if succeeds {
    every program in result {
      any stored_files.find_listings(_, source, _) returned listings {
        any listing in listings { is_listed_as(program, source, listing) }
      }
    }
  }

  var programs = List<Program>()
  by_rank = sources.of_channel(edit tx, channel.id)
  for done, source in by_rank {
    invariant every earlier in by_rank[..done] {
      stored_files.find_listings(_, earlier, _) returned _
    }

    listings = stored_files.find_listings(edit tx, source, window.earlier_by(source.delay_minutes))
    programs.append(programs_of(source, listings))
  }

  programs
}

spec fn is_listed_as(program: Program, source: Source, listing: DatedListing) -> Bool {
  program.origin is :feed(rank, name)
    and rank == source.rank
    and name == source.name
    and program.id == listing.row.program_id
    and program.title == listing.row.title
    and program.span.start == listing.row.start_minute + source.delay_minutes
    and program.span.end == listing.row.end_minute + source.delay_minutes
    and program.issued == listing.issued_minute
}

fn programs_of(source: Source, take listings: List<DatedListing>) -> List<Program> {
  claim result.size == (old listings).size
  claim every at, listing in old listings { is_listed_as(result[at], source, listing) }

  var programs = List<Program>()
  for listing in take listings {
    as_sent = Span { start: listing.row.start_minute, end: listing.row.end_minute }
    programs.push(Program {
      origin: :feed(source.rank, source.name),
      id: listing.row.program_id,
      title: listing.row.title,
      span: as_sent.later_by(source.delay_minutes),
      issued: listing.issued_minute,
    })
  }

  programs
}

// Returns the issues of all the channel's sources whose periods have a minute in the window, once
// they're delayed. A period moves with its listings, so that it supersedes the same ones.
pub fn issues_in(edit tx: Tx, channel: Locked, window: Span) -> Issues {
  // No source of the channel is left out.
  claim if succeeds {
    any sources.of_channel(_, channel_id) returned ranked {
      channel_id == channel.id and every source in ranked { result.has(source.name) }
    }
  }

  // A name has just the issues that were found for the channel's source of that name, with that
  // source's delay.
  claim before stored_files.find_issues(_, source, span) {
    is_delayed(span, source.delay_minutes, window)
      and any sources.of_channel(_, channel_id) returned ranked {
        channel_id == channel.id and ranked.has(source)
      }
  }

  claim if succeeds {
    every name, own in result {
      any stored_files.find_issues(_, source, _) returned found {
        source.name == name and reissues.are_delayed(found, source.delay_minutes, own)
      }
    }
  }

  var issues = Issues()
  for source in sources.of_channel(edit tx, channel.id) {
    as_sent = stored_files.find_issues(edit tx, source, window.earlier_by(source.delay_minutes))
    issues[source.name] = as_sent.map(issue => issue.later_by(source.delay_minutes))
  }

  issues
}
