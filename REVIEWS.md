# Reviews

## 2027-01-07, at d7c8731
No wrong timeline, lost pin, panic or way in for a stranger was found. There are two small bugs, both in unusual file names.

### Bugs
1. **Two different file names can become one, so `?replace=true` deletes the wrong file.**
   - Input: upload a file named `a%22b.csv` with News 00:00–00:30 tomorrow. Then upload `a"b.csv` to the same source with `?replace=true`, with Film 01:00–01:30, and merge. `a\\b.csv` (two backslashes) and `a\b.csv` collide too. `curl -F file=@NAME` shows both pairs.
   - Right answer: both files are kept, or a name that can't be read exactly gets 400. README.md says that each part is saved "under exactly the name that was sent, or it's refused", and NOTES.md that a file's name says which file it replaces.
   - What it did: both uploads got 201. The first was saved as `a"b.csv`, the second deleted it, and the timeline had Film and no News. `a\\b.csv` was saved as `a\b.csv`. Without `replace`, the second of a pair gets 409 `name_taken`.
2. **Some control characters are accepted in a file's name.**
   - Input: upload a file whose name is `x` and then U+0085 or U+009F, in UTF-8.
   - Right answer: 400, since NOTES.md refuses a name with "a control character other than a tab".
   - What it did: 201, with the name as sent, so nothing is lost. U+0001, U+001B and U+007F do get 400.

### For the owner to decide
Each of these follows NOTES.md or README.md, but could hurt an editor, and each was seen.
- **A mistyped end in a reissue overrides its `to`.** A reissue for one day, with one listing that ended a year late, got 201. Its period grew to a year, and that listing replaced the source's earlier schedule for the rest of the window. Should a listing that sticks out so far be refused?
- **A correction that's uploaded without `issued` may never show.** Inside a dated file's period it got 201 and `is_superseded: false`, though the timeline kept the dated file's program for all of its minutes.
- **Daily reissues can fill the quota with listings that nobody sees.** The fifth issue of the same 20,001 listings got 409 `quota`, though only one issue can show. An editor has to remove superseded files by hand.
- **A pin publishes other editors' unfinished changes.** After a source was removed and not yet merged, an unrelated pin took its programs off the timeline.
- **A file that was cut short at a line's end replaces the whole one.** It got 201, and its missing program became filler. Only `listing_count` shows it.

### What was tried
- An independent model, over 300 drawn channels of 40 steps each: uploads, reissues, replacements, delays, rankings, removals and pins, with ties and times at the window's edges. Every entry and `is_superseded` agreed.
- Odd CSV, titles, names, times (leap seconds, the years 0 and 9999), queries and delays, and forms that were cut short.
- Strangers, editors on the admin's routes, and a removed editor's token after the name was used again.
- Twelve callers changing one channel through two copies, one of them killed every 3 seconds. No read had a gap or mixed two uploads or delays, and no accepted pin was lost.
- Channels at their quota with the longest titles, by request (under 5 s) and in a missed nightly run. Also a year of daily reissues on 12 channels (8.9 million listings), 100 delayed sources, 20 MB files, and a database that grew faster than its statistics. No request took over 5 s.
- Not tried: a real midnight, or an upgrade from an older build.

### What's called proved
README.md said that the compiler refuses any statement that would write a timeline or a pin. But src/timelines.stet may use `db.unchecked`, and in a copy, a `delete from pin` planted there passed `stet check` and that function's proofs. The program has no such statement. The other proved rules match their claims.

## 2027-01-07, at 467bc0a
A second review, of what the one above didn't try. No wrong timeline, lost data, panic or way in for a stranger was found. There's one bug, which takes a frozen copy and a very large channel. The program hasn't changed since the review above, so its two bugs are still open.

### Bugs
1. **A copy that freezes early in a large merge holds its channel far longer than two minutes, and can hold up other channels too.**
   - Input: run two copies on one database. Give a channel 95,000 listings in the window, with titles of about 155 characters. Send `POST /channels/:id/merge` to one copy, and `kill -STOP` it 50 to 100 ms later. Wait over two minutes, and then add a source to that channel through the other copy.
   - Right answer: 201. README.md says that a copy that freezes "can hold up the channels that it was changing for two minutes".
   - What it did: 503 `unavailable`, after 30 seconds. The channel was still locked after 7 minutes 50 seconds, and was only freed when I resumed the copy. Nothing was lost, and timelines could still be read.
   - It spreads. With one copy frozen in an editor's merges of four such channels, I waited 150 seconds and sent the same four merges to the healthy copy. While they waited, setting a delay on a small, unrelated channel got 503. The admin's `DELETE /editors/:id` for that editor got 503 too, and their token still worked. Killing the frozen copy freed the channels.
   - When it happens: also with 100,000 listings and titles of about 33 characters, frozen after 30 ms. Copies that froze 200 ms or more into a merge did let go in two minutes. I couldn't make it happen with 5,000, 20,000 or 50,000 of those short listings, in 40 tries each.

### For the owner to decide
Both were seen, and neither breaks a written rule.
- **A timeline from before midnight isn't stale, though a merge would change it.** At 00:02 it still had yesterday's window and `is_stale: false`. Asking for the window's new last day got 200 with no entries, though a source listed a program there. That lasts until the next merge, which is normally at 02:00. Should `is_stale` also say that the window has moved?
- **Two stray quotes in an ignored column can swallow the listings between them.** In a file of three listings, the first one's `note` was `"Weird` and the third one's was `on 12"`. That's valid CSV for one long cell, so the upload got 201 with one listing, and only `listing_count` shows it. Should a cell with line breaks be refused?

### What was tried
- Upgrades from the builds before reissues (ec39a9a) and before delays (a89361d). Sessions, timelines, pins and files were kept and merged as before, and the older builds then refused to start.
- Midnight, on the simulated clock, with a pin and a delayed program that cross it. A real midnight is still untried.
- An editor who's removed while their request's body is still arriving, and one who's removed, logs out or changes their password while their changes wait their turn. None of those changes was saved. An editor who keeps merging can still be removed.
- The database's connections cut 60 times, under about 1,100 pins and uploads. Every 201 was saved, no 503 `unavailable` was, and no upload was half saved. Eighteen that were cut got 503 `unsure`, which can mean either.
- A database that's 10 ms away. Rewriting all 40,320 entries of a timeline took 6 s, and a form of 1,000 files took 22 s.
- A missed nightly run of 3,000 channels on two copies, with one killed and the other restarted partway. All were merged in 24 s.
- Bursts of 300 ordinary uploads, merges and reads, and of 30 each at nearly the largest size. All succeeded within 25 s, in about 2 GB.
- 20 MiB files of the shortest lines, of blank lines, of one cell and of 1,000 columns. Also a 100 MB timeline, and 5,000 pins with the longest titles.
- Repeated and empty query values, parts with a transfer encoding or `filename*`, titles that look like SQL's nulls and escapes, and odd names for editors, channels and sources.
