# Notes

## Open questions about the spec
- **Who wins when one source overlaps itself?** The spec only ranks sources, and rules out the order of uploads. So the program that starts later wins, then the one that ends sooner, then the lesser id and title. A newer file therefore doesn't override an older one by itself: upload it in the older one's place.
- **How long are "the coming weeks", and when is the night?** The window is 28 days from the last midnight in UTC, and the nightly merge is at 02:00 UTC.
- **What is a schedule file?** No format is given, so it's CSV.
- **May pins overlap?** No. The second is refused, so that one editor's correction never silently hides another's.
- **How long are old files kept?** Until an editor removes them, and there's no limit on past listings, files or channels. Past listings don't slow a merge, but they fill the disk, and removing a source takes about a second for each million, out of the 30 that it's allowed. The nightly run could delete files whose listings are all past.
- **Should a pin bring in changes that nobody has merged yet?** It does, since adding or removing one merges the channel with its sources as they are now. It could instead keep to the sources of the last merge, which would then have to be saved.

## Rules that must always hold
1. Every minute of a channel's window is in exactly one entry of its timeline: no gaps, and no double-booked minutes.
2. No minute is given to a lower-ranked source when a higher-ranked one covers it, and a pin outranks every feed.
3. A minute is "no listing" only when no source and no pin covers it.
4. The pieces of a split program keep its title and identity, lie inside its start and end, and add up to exactly the minutes that it kept.
5. Merging the same sources gives the same timeline, whatever order they were uploaded in.
6. A pin stays on the timeline until an editor removes it or its day has passed, whatever merges run meanwhile.
7. Only a signed-in editor sees or changes the listings.

## Other rules
- All editors share all channels.
- Changes to one channel take turns, and a server changes four channels at a time. A change that's still waiting at its time limit gets 503, and saves nothing. The limit is 2 minutes for an upload, a pin or a merge, and 30 seconds for the rest.
- A source belongs to one channel, so a feed that serves several is added to each. A new source is ranked last.
- An upload is saved whole or not at all, and one faulty line refuses it. A time with seconds, or with no offset, is a fault.
- A file's name says which file it replaces, so one that isn't UTF-8, or has a control character other than a tab, is refused.
- Removing a source removes its files. Nothing else removes a file, however old it is.
- A merge replaces the whole timeline, so days that have passed are no longer shown.
- A program that a source lists twice, with the same id, title and times, is one program.
- A pin may lie beyond the window, and shows when the window reaches it. One that ended before the window is refused, and a merge deletes those that have.
- A nightly merge that fails is tried again for a day, and one that was missed runs when the server is back.
