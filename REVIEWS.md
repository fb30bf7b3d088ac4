# Reviews

## 2027-01-07, at d7c8731
No wrong timeline, lost pin, panic or way in for a stranger was found. There are two small bugs, both in unusual file names.

### Bugs
1. **Two different file names can become one, so `?replace=true` deletes the wrong file.**
   - Input: upload a file named `a%22b.csv` with News 00:00–00:30 tomorrow. Then upload `a"b.csv` to the same source with `?replace=true`, with Film 01:00–01:30, and merge. `a\\b.csv` (two backslashes) and `a\b.csv` collide too. `curl -F file=@NAME` shows both pairs.
   - Right answer: both files are kept, or a name that can't be read exactly gets 400. README.md says that each part is saved "under exactly the name that was sent, or it's refused", and NOTES.md that a file's name says which file it replaces.
   - What it did: both uploads got 201. The first was saved as `a"b.csv`, the second deleted it, and the timeline had Film and no News. `a\\b.csv` was saved as `a\b.csv`. Without `replace`, the second of a pair gets 409 `name_taken`.
2. **Some control characters are accepted in a file's name.**
   - Input: upload a file whose name is `x` and then U+0085 or U+009F, in UTF-8.
   - Right answer: 400, since NOTES.md refuses a name with "a control character other than a tab".
   - What it did: 201, with the name as sent, so nothing is lost. U+0001, U+001B and U+007F do get 400.

### For the owner to decide
Each of these follows NOTES.md or README.md, but could hurt an editor, and each was seen.
- **A mistyped end in a reissue overrides its `to`.** A reissue for one day, with one listing that ended a year late, got 201. Its period grew to a year, and that listing replaced the source's earlier schedule for the rest of the window. Should a listing that sticks out so far be refused?
- **A correction that's uploaded without `issued` may never show.** Inside a dated file's period it got 201 and `is_superseded: false`, though the timeline kept the dated file's program for all of its minutes.
- **Daily reissues can fill the quota with listings that nobody sees.** The fifth issue of the same 20,001 listings got 409 `quota`, though only one issue can show. An editor has to remove superseded files by hand.
- **A pin publishes other editors' unfinished changes.** After a source was removed and not yet merged, an unrelated pin took its programs off the timeline.
- **A file that was cut short at a line's end replaces the whole one.** It got 201, and its missing program became filler. Only `listing_count` shows it.

### What was tried
- An independent model, over 300 drawn channels of 40 steps each: uploads, reissues, replacements, delays, rankings, removals and pins, with ties and times at the window's edges. Every entry and `is_superseded` agreed.
- Odd CSV, titles, names, times (leap seconds, the years 0 and 9999), queries and delays, and forms that were cut short.
- Strangers, editors on the admin's routes, and a removed editor's token after the name was used again.
- Twelve callers changing one channel through two copies, one of them killed every 3 seconds. No read had a gap or mixed two uploads or delays, and no accepted pin was lost.
- Channels at their quota with the longest titles, by request (under 5 s) and in a missed nightly run. Also a year of daily reissues on 12 channels (8.9 million listings), 100 delayed sources, 20 MB files, and a database that grew faster than its statistics. No request took over 5 s.
- Not tried: a real midnight, or an upgrade from an older build.

### What's called proved
README.md said that the compiler refuses any statement that would write a timeline or a pin. But src/timelines.stet may use `db.unchecked`, and in a copy, a `delete from pin` planted there passed `stet check` and that function's proofs. The program has no such statement. The other proved rules match their claims.
