# Notes

## Open questions about the spec
- Should a header's cell be refused for a line break alone? In a file of just one listing, a stray quote in the header and another before that listing's times make a cell with no date. The ticket says to read such cells as before, so the file gets 201 with `listing_count` 0. With more listings it's refused.

## Rules that must always hold
1. Every minute of a channel's window is in exactly one entry of its timeline: no gaps, and no double-booked minutes.
2. No minute is given to a lower-ranked source when a higher-ranked one covers it, and a pin outranks every feed.
3. A minute is "no listing" only when no source and no pin covers it.
4. The pieces of a split program keep its title and identity, lie inside its start and end, and add up to exactly the minutes that it kept.
5. Merging the same sources gives the same timeline, whatever order they were uploaded in.
6. A pin stays on the timeline until an editor removes it or its day has passed, whatever merges run meanwhile.
7. Only a signed-in editor sees or changes the listings.
8. No minute shows a listing when a later issue from the same source has that minute in its period.
9. An issue supersedes nothing outside its period, nothing of another source's, and no pin.
10. The same files, with the same issue times and periods, give the same timeline in any order of upload.
11. A source's delay moves no pin, and no other source's listing.
12. Setting a delay back to 0 and merging gives the timeline that the channel would have had without it.
13. A new upload with `from` and `to` supersedes nothing more than 12 hours outside them.
14. Removing a file that's `is_superseded` changes no timeline.
15. Replacing a file never deletes one that was sent under another name.

In rules 2 to 4, a listing doesn't cover a minute at which it's superseded. In all of them, a listing's times and an issue's period are as their source's delay leaves them.

## Other rules
- All editors share all channels.
- The window is 28 days from the last midnight in UTC, and the nightly merge is at 02:00 UTC.
- Changes to one channel take turns, and a server changes four channels at a time. A change that's still waiting at its time limit gets 503, and saves nothing. The limit is 2 minutes for an upload, a pin or a merge, and 30 seconds for the rest.
- A source belongs to one channel, so a feed that serves several is added to each. A new source is ranked last.
- Where a source's listings overlap and neither is superseded, the program that starts later wins, then the one that ends sooner, then the lesser id and title.
- A source's delay is 0 to 1,440 whole minutes. A merge takes all of its listings and periods as that much later, whenever they were uploaded, so a reissue supersedes the same listings at any delay. Issue times don't move, and files are checked and listed with the times that were sent.
- A `program_end` that a delay takes past the year 9999 shows that year's last minute. Which program ends sooner still goes by their real ends.
- Setting a delay makes the timeline stale, even if the source already had that delay.
- The quota of listings goes by their delayed ends, so a change of delay that would take the channel over it is refused.
- A schedule file is CSV.
- An upload is saved whole or not at all, and one faulty line refuses it. A time with seconds, or with no offset, is a fault. Times are read to the microsecond, and any later digits are ignored.
- A file that's cut short at a line's end is taken as whole.
- In a cell that's refused for having a line break and a date, the break is an LF or a CR, and the date is any that exists, even in the middle of a word or a number. So `0800-55-12` isn't one.
- A file's name says which file it replaces, so one that isn't UTF-8, or has one of ASCII's control characters other than a tab, is refused. Other control characters are kept.
- A dated file is the source's whole schedule for its period. That runs from its first start to its last end, or is `from` to `to`, widened to take in any listing that sticks out.
- An upload gets 400 for `from` or `to` without the other or without `issued`, `to` not after `from`, a listing with no minute between them or with one more than 12 hours outside them, a dated file with no listings and no `from` and `to`, `issued` more than 24 hours ahead, or an unknown query name. An empty `issued`, `from` or `to` gets 400 too, since it would otherwise be taken as left out.
- A listing is superseded at each minute in the period of a later-issued file of its source. Undated files are earlier than all dated ones and supersede nothing, and files issued at the same time don't supersede each other.
- A name is taken only by the source's file with the same issue time, or by its undated file when the upload is undated. `?replace=true` replaces that file alone.
- `is_superseded` goes by all of a file's minutes, including any outside the window, and by the times that were sent.
- Superseded files are kept, and their listings count toward the quota. Removing a reissue brings back what it superseded, at the next merge.
- Issues have no quota, and a merge at the quota of listings stays about as fast however many there are. It only has to read those in its window, which takes about a second for each million.
- A file is kept until an editor removes or replaces it, or removes its source, however old it is. There's no limit on past listings, files or channels. Removing a source takes about a second for each million listings.
- A merge replaces the whole timeline, so days that have passed are no longer shown. `is_stale` doesn't say that the window has moved, so from midnight until the next merge a timeline has yesterday's.
- A program that a source lists twice, with the same id, title, times and issue time, is one program.
- Pins may not overlap. The second is refused, so that one editor's correction never silently hides another's.
- Adding or removing a pin merges the channel with its sources as they are now, so it brings in changes that nobody has merged yet.
- A pin may lie beyond the window, and shows when the window reaches it. One that ended before the window is refused, and a merge deletes those that have.
- A nightly merge that fails is tried again for a day, and one that was missed runs when the server is back.
