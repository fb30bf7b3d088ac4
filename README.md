# Program Guide Merger

An HTTP service on Postgres for a listings desk. Editors rank each channel's sources, upload their schedule files and pin corrections. A merge, each night or on request, makes one timeline of the next four weeks. A higher-ranked program splits a lower one, a source's reissued schedule supersedes its earlier ones, a source can be delayed for a +1 channel, and minutes that nobody lists become "No listing". NOTES.md has the rules, and the choices made where SPEC.md is silent.

## Running it
Postgres 14 or later has to be installed. This builds the server, and runs it at http://127.0.0.1:8080 on a development database:

    export ADMIN_NAME=admin ADMIN_PASSWORD='choose a long password'
    stet run

Those two settings make the first account. In production, also set `DATABASE_URL`, and `HOST`, `PORT` and `HOSTS` as needed, and put TLS in front. Merging a channel at its quota, with the longest titles, takes about 5 seconds and 1 GB, and a copy may run four merges at once. Each million dated files in its window add about a second. When an upgrade changes the tables, stop the older build's copies first: they can't start on the new tables, and any that are still running may fail uploads, or ignore reissues and delays.

Several copies can share a database. One that freezes holds up the channels that it was changing for two minutes and a few seconds at most. Any other copy then ends its database sessions with `pg_terminate_backend`, and those changes save nothing. These set-ups aren't covered:
- **No other copy is running.** Start one, or kill the frozen one.
- **The other copies can't end its sessions.** Give every copy the same database role, leave that role the right to call `pg_terminate_backend`, and keep `SQL_POOL` at 2 or more. Otherwise, have a health check on `/healthz` kill a copy that has stopped answering.
- **The frozen copy is an older build,** which doesn't mark its changes for the others. Kill it.
- **Its commit is waiting for a synchronous standby.** That's left to finish, so bring the standby back.

In another terminal, on a new database:

    base=http://127.0.0.1:8080
    token=$(curl -s $base/login --json '{"name": "admin", "password": "choose a long password"}' |
      python3 -c 'import json, sys; print(json.load(sys.stdin)["token"])')
    api() { route=$1; shift; curl -s -w '\n' -H "Authorization: Bearer $token" "$base$route" "$@"; }

    day=$(date -u +%F)
    printf 'id,title,start,end\nf1,Film,%sT18:00:00Z,%sT21:00:00Z\n' $day $day > feed.csv
    printf 'id,title,start,end\nm1,Match,%sT19:00:00Z,%sT20:00:00Z\n' $day $day > sports.csv

    api /channels --json '{"name": "One"}'
    api /channels/1/sources --json '{"name": "feed"}'
    api /channels/1/sources --json '{"name": "sports"}'
    api /channels/1/ranking -X PUT --json '{"source_ids": [2, 1]}'
    api /channels/1/sources/1/files -F file=@feed.csv
    api /channels/1/sources/2/files -F file=@sports.csv
    api /channels/1/merge -X POST
    api /channels/1/pins --json "{\"title\": \"News\", \"start\": \"${day}T20:50:00Z\", \"end\": \"${day}T21:10:00Z\"}"
    api /channels/1/timeline

That shows filler, Film, Match, the rest of Film, News, and filler again.

## Routes
All but `/login` and `/healthz` need the token. A failure is `{"error": code, "message": text}`.

| Route | |
|-|-|
| `POST /login`, `POST /logout` | Logging in takes `name` and `password`, and returns a `token` |
| `POST /password` | Takes `password` and `new_password`. It ends the editor's sessions, and returns a new token |
| `GET`, `POST /editors`, `DELETE /editors/:id` | For the admin only. A new editor has a `name` and a first `password` |
| `GET`, `POST /channels` | A channel has a `name` |
| `GET`, `POST /channels/:id/sources`, `DELETE …/:id` | A source has a `name`, and a `delay_minutes` that's 0 unless it's sent. They're listed by `rank`, where 1 is the highest |
| `PUT /channels/:id/sources/:id/delay` | Sets the source's `delay_minutes`, and returns the source |
| `PUT /channels/:id/ranking` | Takes all of the channel's `source_ids`, highest first |
| `GET`, `POST /channels/:id/sources/:id/files`, `DELETE …/:id` | Takes a multipart form of one or more named files, and no other fields. `?issued=`, `from` and `to` date them, as below. A file name that the source already has for that issue time, or undated for an undated upload, is refused, unless you add `?replace=true` |
| `POST /channels/:id/merge` | Merges now, and returns `entry_count` and `no_listing_minutes` |
| `GET /channels/:id/timeline` | All entries, or those that overlap `?from=` and `?to=` |
| `GET`, `POST /channels/:id/pins`, `DELETE …/:id` | A pin has a `title`, `start` and `end`. Adding or removing one merges the channel at once |

Channels and files are listed in pages: pass a page's `next` as `?after=`.

**A schedule file** is UTF-8 CSV with the columns `id`, `title`, `start` and `end`, in any order. Other columns are ignored, but no two may have the same name. A cell that has both a line break and a date written as YYYY-MM-DD gets 400, in any column or the header, since that's how listings look when two stray quotes have swallowed them. A header's cell isn't refused for a line break alone, so in a file of just one listing, a stray quote in the header and another before that listing's times get 201 with `listing_count` 0. Times, there and in requests, are RFC 3339 on a whole minute, with any offset, and an end isn't part of its program.

**A reissue** is uploaded with `?issued=`, the time when the source issued it, and perhaps with both `from` and `to`. Write an offset's `+` as `%2B`. Each file of the form is then the source's whole schedule for its period, and supersedes the source's earlier and undated files there, even where it lists nothing. The period runs from the file's first start to its last end, and takes in `from` to `to`, so a file with only a header can cancel one. Always send `from` and `to`: with them, a listing that starts more than 12 hours before `from` or ends more than 12 hours after `to` gets 400. Without them, one mistyped end can supersede weeks of programs. A dated file shows `issued`, and its period as `from` and `to`. Every file shows `is_superseded`, which means that it can't show and is safe to remove. It's true of a dated file if later issues together cover its whole period. It's true of an undated one if it has listings, and the source's dated files together cover every minute from its first start to its last end.

**A delay** is a whole number of minutes from 0 to 1,440. For a +1 channel, set it to 60 and upload the parent's files as they are. A merge takes the source's listings, and its reissues' periods, as that much later. Entries show the delayed times, with the last minute of 9999 for a `program_end` beyond it. Pins, `issued` and the list of files keep the times that were sent.

**A timeline's entry** has `start`, `end`, `title` and `kind`, which is `feed`, `pin` or `no_listing`. A feed's entry names the `source` that won it, and its file's `issued` if that's dated. The pieces of one program share its `program_id`, `program_start` and `program_end`. A change to sources, ranks, delays or files shows at the next merge, and until then the timeline says `is_stale`.

**Limits.** An upload can be 20 MiB, a title 200 characters, and a name or a program's id 100. An upload can have 1,000 files, and a file 1,000 columns. A file's name can't have a double quote or a backslash, or `%22`, which is how a form writes a quote. A channel can have 100 sources, 5,000 pins, and 100,000 listings that end after its window starts, superseded or not. That goes by their delayed ends, so a longer delay can get 409 `quota`. A file that was saved before one of these rules for uploads still merges, and can be removed.

## What's proved, checked and tested
**Proved of the entries that a merge hands to the database** (src/merge.stet and src/schedule_rows.stet), for any window, listings, issues and pins. An issue is a dated file, and the times of listings and periods are the delayed ones. A listing covers its minutes, except those in the period of a later issue of its own source.
- Every minute of the window is in exactly one entry, and no entry reaches outside it.
- No minute shows a source's listing when a later issue of that source has the minute in its period.
- No minute goes to a lower-ranked source when a higher-ranked one covers it, to a feed when a pin covers it, or to filler when anything covers it. So an issue supersedes no pin, nothing of another source's and nothing outside its period.
- Each entry is filler, or has the title, id, source, times and issue time of one of those programs or pins and lies inside it.
- A listed program's pieces add up to exactly the minutes that it keeps. Those are the minutes of the window that it covers, less any that go to a pin, to a higher source, or to another of its source's listings by NOTES.md's rule for overlaps. This assumes that a channel's sources have different names, which the database ensures.
- The same listings and issues in any order give the same entries.

**Proved of what goes into a merge** (src/merge_input.stet and src/timelines.stet): the window is 28 days from the last midnight in UTC. For each of the channel's sources, the database is asked for the listings and issues that fall in the window once they're delayed. All that it returns is merged, and no other listing or issue is. Each listing keeps its source's rank and its file's issue time.

**Proved of delays** (src/merge_input.stet and src/merge.stet):
- Each listing and period is merged exactly its own source's delay later than the times that the database returned. So no other source's delay moves it, and at 0 it isn't moved. Pins are merged with their own times.
- Where a source's own listings overlap or supersede each other, the same one wins with a delay as without, only that much later. A pin, a higher source or the window's edge can still cut it differently.

It's only tested that setting a delay changes no stored listing or other source, so that going back to 0 restores the timeline. So are refusing a faulty delay, the quota of listings, and showing an end past the year 9999.

**Proved of reissues** (src/reissues.stet): a dated file's period is the shortest that takes in its listings and its `from` and `to`. It counts as superseded exactly when later issues cover every minute of that period, and removing it then brings back no older listing. An undated file does exactly when dated ones cover every minute from its first start to its last end. The proofs cover just those calculations. It's only tested that they're given the right listings, issues, first starts and last ends, that their answers are saved and shown, that removing a superseded file leaves the timeline as it was, and that a wrongly dated upload is refused.

**Proved of uploads** (src/uploads.stet): if an upload has `from` and `to`, none of its files is given a period that reaches more than 12 hours outside them. It's only tested that this is the period that's saved, and that a listing within the limit is accepted.

**Proved of pins, for every change to a timeline** (src/schedule.stet and src/pins.stet):
- A pin stays as it is until it ends before the window, or a request removes that very pin. Adding or removing one leaves the others alone.
- A new pin passes the rules for pins exactly when it isn't past, shares no minute with another, and is within the quota. It's then kept with the title and times that were sent.
- No change pins a minute twice.

**Proved of the routes** (src/main.stet): all but `/login` and `/healthz` require a sign-in, and only the functions that are listed there write channels, sources, files, timelines or pins. It's only tested that just the admin manages editors.

Timelines and pins only change by a merge. The compiler refuses any other statement that would write them, except in src/timelines.stet, which may use unchecked SQL. No statement there does today.

**The proofs stop at SQL.** They don't know what a statement reads or changes. So it's only tested that the queries find the right sources, ranks, delays, listings and issues, that a change goes to the channel that it names and touches only its own rows, that two changes at once take turns, and that what's stored is what the routes return.

**Checked at every save:** the stored entries cover the window with no gap or overlap, each pin has all of its minutes in the window, and each piece lies inside its program. Otherwise nothing is saved. It's only tested that this check passes every valid change.

**Only tested:**
- src/model.tests compares two channels' timelines, pins, sources and files with a plain model, after each of a drawn series of uploads, reissues, replacements, rankings, delays, removals, pins, merges, restarts and nights.
- Adding a pin, and an upload that replaces files, are each saved whole or not at all under simulated crashes and database faults. Both are also raced against other editors' changes, and so are reissues and delays. A run tries a sample of the faults and orders, and `stet test --for 5m` tries more.
- Every change waits for its channel's lock in the database, and a burst of them leaves connections for reading and for other channels.
- A change that stalls loses its channel after two minutes and saves nothing. slow/frozen.py, which the gate doesn't run, freezes real copies as they read, write and wait for a lock. It hasn't been tried through a pooler or with a standby.
- An upload saves every part of its form, each under exactly the name that was sent, or it's refused. So replacing a file deletes none that was sent under another name.
- Other tests cover reading files and times, file names, data that older builds saved, `is_stale`, passwords and sessions, and the nightly job with its retries. test/largest.py runs a channel at its quota of listings through the built program, test/reissued.py does so with hundreds and thousands of issues, test/delayed.py with 100 different delays, and test/busy.py merges four such channels at once while editors change others.
