# Program Guide Merger

A listings desk publishes one schedule for each channel, but hears from several sources that overlap and disagree. This program merges them. It's an HTTP service that keeps its data in Postgres.

Editors rank each channel's sources, upload their schedule files and pin corrections. A merge, each night or on request, makes one timeline of the *window*, which is the 28 days from the last midnight in UTC. A higher-ranked program splits a lower one, and minutes that nobody lists become "No listing". A source can also reissue its schedule, or be delayed for a +1 channel.

This page shows [a first merge](#a-first-merge), and then covers [the routes](#routes), [the limits](#limits), [production](#running-it-in-production) and [what's proved and tested](#whats-proved-and-whats-only-tested). NOTES.md has the rules that must always hold, and the smaller ones that aren't here.

## A first merge
You need Stet and Postgres 14 or later, and the example uses curl and Python 3. This builds the server, and runs it at http://127.0.0.1:8080 on a development database. The two settings make the first account.

    export ADMIN_NAME=admin ADMIN_PASSWORD='choose a long password'
    stet run

Then run this in another terminal, while the database is still new. It signs in, gives a channel a feed with a film and a higher-ranked sports source with a match, merges them, and pins a news bulletin.

    base=http://127.0.0.1:8080
    token=$(curl -s $base/login --json '{"name": "admin", "password": "choose a long password"}' |
      python3 -c 'import json, sys; print(json.load(sys.stdin)["token"])')
    api() { route=$1; shift; curl -s -w '\n' -H "Authorization: Bearer $token" "$base$route" "$@"; }

    day=$(date -u +%F)
    printf 'id,title,start,end\nf1,Film,%sT18:00:00Z,%sT21:00:00Z\n' $day $day > feed.csv
    printf 'id,title,start,end\nm1,Match,%sT19:00:00Z,%sT20:00:00Z\n' $day $day > sports.csv

    api /channels --json '{"name": "One"}'
    api /channels/1/sources --json '{"name": "feed"}'
    api /channels/1/sources --json '{"name": "sports"}'
    api /channels/1/ranking -X PUT --json '{"source_ids": [2, 1]}'
    api /channels/1/sources/1/files -F file=@feed.csv
    api /channels/1/sources/2/files -F file=@sports.csv
    api /channels/1/merge -X POST
    api /channels/1/pins --json "{\"title\": \"News\", \"start\": \"${day}T20:50:00Z\", \"end\": \"${day}T21:10:00Z\"}"
    api /channels/1/timeline

The last line prints the timeline as JSON. It has these entries:

| From | Title | Won by |
|-|-|-|
| 00:00 | No listing | |
| 18:00 | Film | feed |
| 19:00 | Match | sports |
| 20:00 | Film | feed |
| 20:50 | News | the pin |
| 21:10 | No listing | |

## Routes
All routes but `/login` and `/healthz` need the token. A failure is `{"error": code, "message": text}`. Channels and files are listed in pages, so pass a page's `next` as `?after=` to get the one after it.

| Route | |
|-|-|
| `POST /login`, `POST /logout` | Logging in takes `name` and `password`, and returns a `token` |
| `POST /password` | Takes `password` and `new_password`. It ends the editor's sessions, and returns a new token |
| `GET`, `POST /editors`, `DELETE /editors/:id` | For the admin only. A new editor has a `name` and a first `password` |
| `GET`, `POST /channels` | A channel has a `name` |
| `GET`, `POST /channels/:id/sources`, `DELETE …/:id` | A source has a `name`, and a `delay_minutes` that's 0 unless it's sent. They're listed by `rank`, where 1 is the highest |
| `PUT /channels/:id/sources/:id/delay` | Sets the source's `delay_minutes`, and returns the source |
| `PUT /channels/:id/ranking` | Takes all of the channel's `source_ids`, highest first |
| `GET`, `POST /channels/:id/sources/:id/files`, `DELETE …/:id` | Takes a multipart form of one or more named files, and no other fields. `?issued=`, `from` and `to` date them, as under [Reissues](#reissues). A file name that the source already has for that issue time, or undated for an undated upload, is refused, unless you add `?replace=true` |
| `POST /channels/:id/merge` | Merges now, and returns `entry_count` and `no_listing_minutes` |
| `GET /channels/:id/timeline` | All entries, or those that overlap `?from=` and `?to=` |
| `GET`, `POST /channels/:id/pins`, `DELETE …/:id` | A pin has a `title`, `start` and `end`. Adding or removing one merges the channel at once |

### Schedule files
A schedule file is UTF-8 CSV with the columns `id`, `title`, `start` and `end`, in any order. Other columns are ignored, but no two may have the same name. Times, there and in requests, are RFC 3339 on a whole minute, with any offset. An end isn't part of its program.

Two stray quotes can swallow the listings between them into one cell. So a cell that has both a line break and a date written as YYYY-MM-DD gets 400, in any column or the header. A header's cell isn't refused for a line break alone, so a file of just one listing, with a stray quote in the header and another before that listing's times, gets 201 with `listing_count` 0.

### Reissues
To upload a reissue, add `?issued=` with the time when the source issued it, and perhaps both `from` and `to`. Write an offset's `+` as `%2B`. Each file of the form is then *dated*, and is called an *issue*.

- **What it supersedes.** An issue is the source's whole schedule for its period. It supersedes the source's earlier and undated files there, even where it lists nothing.
- **Its period.** The period runs from the file's first start to its last end, and takes in `from` to `to`. So a file with only a header can cancel a period.
- **Always send `from` and `to`.** With them, a listing gets 400 if it starts more than 12 hours before `from` or ends more than 12 hours after `to`. Without them, one mistyped end can supersede weeks of programs.
- **What a dated file shows.** It shows `issued`, and its period as `from` and `to`.

Every file shows `is_superseded`, which means that it can't appear on a timeline and is safe to remove.
- It's true of a dated file if later issues together cover its whole period.
- It's true of an undated file if it has listings, and the source's dated files together cover every minute from its first start to its last end.

### Delays
A source's delay is a whole number of minutes from 0 to 1,440. For a +1 channel, set it to 60 and upload the parent's files as they are. A merge takes the source's listings, and its reissues' periods, as that much later.

Entries show the delayed times, with the last minute of 9999 for a `program_end` beyond it. Pins, `issued` and the list of files keep the times that were sent.

### Timelines
A timeline's entry has `start`, `end`, `title` and `kind`, which is `feed`, `pin` or `no_listing`. A feed's entry names the `source` that won it, and its file's `issued` if that's dated. The pieces of one program share its `program_id`, `program_start` and `program_end`.

A change to sources, ranks, delays or files shows at the next merge, and until then the timeline says `is_stale`.

## Limits
| What | At most |
|-|-|
| An upload | 20 MiB, and 1,000 files |
| A file | 1,000 columns |
| A title | 200 characters |
| A name, or a program's id | 100 characters |
| A channel's sources | 100 |
| A channel's pins | 5,000 |
| A channel's listings that end after its window starts | 100,000 |

- The quota of listings counts superseded ones too. It goes by their delayed ends, so a longer delay can get 409 `quota`.
- A file's name can't have a double quote or a backslash, or `%22`, which is how a form writes a quote.
- A file that was saved before one of the rules for uploads still merges, and can be removed.

## Running it in production
Besides the first account's two settings, set `DATABASE_URL`, and `HOST`, `PORT` and `HOSTS` as needed. Put TLS in front of the server.

Merging a channel at its quota, with the longest titles, takes about 5 seconds and 1 GB, and a copy of the server may run four merges at once. Each million dated files in the channel's window add about a second.

When an upgrade changes the tables, stop the older build's copies first. They can't start on the new tables, and any that are still running may fail uploads, or ignore reissues and delays.

### If a copy freezes
Several copies can share a database. One that freezes holds up the channels that it was changing for two minutes and a few seconds at most. Any other copy then ends its database sessions with `pg_terminate_backend`, and those changes save nothing. These set-ups aren't covered:
- **No other copy is running.** Start one, or kill the frozen one.
- **The other copies can't end its sessions.** Give every copy the same database role, leave that role the right to call `pg_terminate_backend`, and keep `SQL_POOL` at 2 or more. Otherwise, have a health check on `/healthz` kill a copy that has stopped answering.
- **The frozen copy is an older build,** which doesn't mark its changes for the others. Kill it.
- **Its commit is waiting for a synchronous standby.** That's left to finish, so bring the standby back.

## What's proved, and what's only tested
`stet prove` checks the proofs, and `stet test --scripts` runs the tests. The proofs stop at SQL: they don't know what a statement reads or changes.

### Proved
**The entries that a merge hands to the database** (src/merge.stet and src/schedule_rows.stet). These hold for any window, listings, issues and pins. The times of listings and periods are the delayed ones, and a listing covers its minutes except those in the period of a later issue of its own source.
- Every minute of the window is in exactly one entry, and no entry reaches outside it.
- No minute shows a source's listing when a later issue of that source has the minute in its period.
- No minute goes to a lower-ranked source when a higher-ranked one covers it, to a feed when a pin covers it, or to filler when anything covers it. So an issue supersedes no pin, nothing of another source's and nothing outside its period.
- Each entry is filler, or has the title, id, source, times and issue time of one of those programs or pins and lies inside it.
- A listed program's pieces add up to exactly the minutes that it keeps. Those are the minutes of the window that it covers, less any that go to a pin, to a higher source, or to another of its source's listings by NOTES.md's rule for overlaps. This assumes that a channel's sources have different names, which the database ensures.
- The same listings and issues in any order give the same entries.
- Where a source's own listings overlap or supersede each other, the same one wins with a delay as without, only that much later. A pin, a higher source or the window's edge can still cut it differently.

**What goes into a merge** (src/merge_input.stet and src/timelines.stet).
- The window is 28 days from the last midnight in UTC.
- For each of the channel's sources, the database is asked for the listings and issues that fall in the window once they're delayed. All that it returns is merged, and no other listing or issue is. Each listing keeps its source's rank and its file's issue time.
- Each listing and period is merged exactly its own source's delay later than the times that the database returned. So no other source's delay moves it, and at 0 it isn't moved. Pins are merged with their own times.

**The calculations of a file's period and `is_superseded`** (src/reissues.stet and src/uploads.stet). The proofs cover just the calculations.
- A dated file's period is the shortest that takes in its listings and its `from` and `to`.
- If an upload has `from` and `to`, none of its files is given a period that reaches more than 12 hours outside them.
- A dated file counts as superseded exactly when later issues cover every minute of its period, and removing it then brings back no older listing.
- An undated file counts as superseded exactly when dated ones cover every minute from its first start to its last end.

**Pins, at every change to a timeline** (src/schedule.stet and src/pins.stet).
- A pin stays as it is until it ends before the window, or a request removes that very pin. Adding or removing one leaves the others alone.
- A new pin passes the rules for pins exactly when it isn't past, shares no minute with another, and is within the quota. It's then kept with the title and times that were sent.
- No change pins a minute twice.

**Who may call and write** (src/main.stet).
- All routes but `/login` and `/healthz` require a sign-in.
- Only the functions that are listed there write channels, sources, files, timelines or pins.
- Timelines and pins only change by a merge. The compiler refuses any other statement that would write them, except in src/timelines.stet, which may use unchecked SQL. No statement there does today.

### Checked at every save
The stored entries have to cover the window with no gap or overlap, each pin has to have all of its minutes in the window, and each piece has to lie inside its program. Otherwise nothing is saved.

### Only tested
None of the following is proved.

**The database.**
- The queries find the right sources, ranks, delays, listings and issues, and what's stored is what the routes return.
- A change goes to the channel that it names, and touches only its own rows.
- The check at every save passes every valid change.
- Data that older builds saved still works.

**Uploads and reissues.**
- Files, times and file names are read correctly. A wrongly dated upload is refused, and a listing within the 12 hours is accepted.
- An upload saves every part of its form, each under exactly the name that was sent, or it's refused. So replacing a file deletes none that was sent under another name.
- The calculations of a period and of `is_superseded` are given the right listings, issues, first starts and last ends. Their answers are the ones that are saved and shown.
- Removing a superseded file leaves the timeline as it was.

**Delays and the quota.**
- Setting a delay changes no stored listing or other source, so going back to 0 restores the timeline.
- A faulty delay is refused, and an end past the year 9999 is shown as that year's last minute.
- The quota of listings is enforced.

**Changes at the same time, and faults.**
- Two changes at once take turns. Every change waits for its channel's lock in the database, and a burst of them leaves connections for reading and for other channels.
- Adding a pin, and an upload that replaces files, are each saved whole or not at all under simulated crashes and database faults. Both are also raced against other editors' changes, and so are reissues and delays. A run tries a sample of the faults and orders, and `stet test --for 5m` tries more.
- A change that stalls loses its channel after two minutes and saves nothing. slow/frozen.py, which `stet test` doesn't run, freezes real copies as they read, write and wait for a lock. It hasn't been tried through a pooler or with a standby.

**The service as a whole.**
- src/model.tests compares two channels' timelines, pins, sources and files with a plain model, after each of a drawn series of uploads, reissues, replacements, rankings, delays, removals, pins, merges, restarts and nights.
- Other tests cover `is_stale`, passwords and sessions, the rule that just the admin manages editors, and the nightly job with its retries.
- Four scripts run the built program on channels at their quota of listings. test/largest.py fills one, test/reissued.py adds hundreds and thousands of issues, and test/delayed.py adds 100 different delays. test/busy.py merges four at once while editors change others.
