// A channel's quota of listings.
import error
import server/db { Tx }
import ./channels { Locked }
import ./minutes
import ./sources
import ./stored_files

// This bounds the work of a merge, so listings that ended before the window don't count.
const max_upcoming_listings = 100_000

// Fails with 409 if the channel is over its quota. Listings count by their delayed ends.
pub fn check_listings(edit tx: Tx, channel: Locked) {
  window = minutes.window_at(Clock.now())
  var upcoming = 0
  for delay, alike in sources.of_channel(edit tx, channel.id).group_by(one => one.delay_minutes) {
    source_ids = alike.map(source => source.id)
    upcoming += stored_files.count_listings_ending_after(edit tx, source_ids, window.start - delay)
  }

  if upcoming > max_upcoming_listings {
    fail error.conflict(
      "A channel can have {max_upcoming_listings} upcoming listings.",
      code: "quota",
    )
  }
}
