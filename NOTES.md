# Notes

## Rules that must always hold
1. Every minute of a channel's window is in exactly one entry of its timeline: no gaps, and no double-booked minutes.
2. No minute is given to a lower-ranked source when a higher-ranked one covers it, and a pin outranks every feed.
3. A minute is "no listing" only when no source and no pin covers it.
4. The pieces of a split program keep its title and identity, lie inside its start and end, and add up to exactly the minutes that it kept.
5. The same sources, with the same files, issue times and periods, give the same timeline in any order of upload.
6. A pin stays on the timeline until an editor removes it or its day has passed, whatever merges run meanwhile.
7. Only a signed-in editor sees or changes the listings.
8. No minute shows a listing when a later issue from the same source has that minute in its period. An issue supersedes nothing else: nothing outside its period, nothing of another source's, and no pin.
9. A new upload with `from` and `to` supersedes nothing more than 12 hours outside them.
10. Removing a file that's `is_superseded` changes no timeline.
11. Replacing a file never deletes one that was sent under another name.
12. A source's delay moves no pin, and no other source's listing.
13. Setting a delay back to 0 and merging gives the timeline that the channel would have had without it.

In rules 2 to 4, a listing doesn't cover a minute at which it's superseded. In all of them, a listing's times and an issue's period are as their source's delay leaves them.

## Other rules
These are the ones that neither SPEC.md nor README.md gives.

### Channels and sources
- All editors share all channels, and there's no limit on channels.
- Changes to one channel take turns, and a server changes four channels at a time. A change that's still waiting at its time limit gets 503, and saves nothing. The limit is 2 minutes for an upload, a pin or a merge, and 30 seconds for the rest.
- A source belongs to one channel, so a feed that serves several is added to each. A new source is ranked last.
- A delay applies to all of a source's files, whenever they were uploaded. An upload's listings are checked against its `from` and `to` with the times that were sent.
- Setting a delay makes the timeline stale, even if the source already had that delay.

### Uploads
- An upload is saved whole or not at all, and one faulty line refuses it.
- A file that's cut short at a line's end is taken as whole.
- A time with seconds, or with no offset, is a fault. Times are read to the microsecond, and any later digits are ignored.
- In the check for stray quotes, a line break is an LF or a CR, and a date is any that exists, even in the middle of a word or a number. So `0800-55-12` isn't one.
- A file's name says which file it replaces, so one that isn't UTF-8, or has one of ASCII's control characters other than a tab, is refused.
- `?replace=true` replaces only the source's file of that name with the same issue time, or its undated one when the upload is undated.
- An upload gets 400 for any of these:
  - an unknown query name, or an empty `issued`, `from` or `to`, since either would be taken as left out;
  - `issued` more than 24 hours ahead;
  - `from` or `to` without the other or without `issued`, or `to` not after `from`;
  - a listing with no minute between `from` and `to`;
  - a dated file with no listings and no `from` and `to`.

### Stored files
- A file is kept until an editor removes or replaces it, or removes its source, even if it's old or superseded. Removing a source takes about a second for each million listings.
- There's no quota of files, issues or past listings. A merge only reads the issues in its window, so one at the quota of listings stays about as fast however many there are.
- Undated files supersede nothing, and files issued at the same time don't supersede each other.
- `is_superseded` goes by all of a file's minutes, including any outside the window, and by the times that were sent.
- Removing a reissue brings back what it superseded, at the next merge.

### Merges and pins
- Where a source's listings overlap and neither is superseded, the program that starts later wins, then the one that ends sooner, then the lesser id and title. That goes by their real ends, even past the year 9999.
- A program that a source lists twice, with the same id, title, times and issue time, is one program.
- A merge replaces the whole timeline, so days that have passed are no longer shown. From midnight until the next merge, a timeline has yesterday's window, and `is_stale` doesn't say so.
- The nightly merge is at 02:00 UTC. One that fails is tried again for a day, and one that was missed runs when the server is back.
- Pins may not overlap. The second is refused, so that one editor's correction never silently hides another's.
- Adding or removing a pin brings in changes to the sources that nobody has merged yet.
- A pin may lie beyond the window, and shows when the window reaches it. One that ended before the window is refused, and a merge deletes those that have.
