# Reviews

## 2027-01-07, at 75d1dda
One small bug, which fails a run with a message. No wrong report, lost data, leak or panic was found.

### Bug: a log that has a leap second is refused as out of order
Run a plan with one station, `a`, a threshold of 100, a window of 1 and a hold of 1, on this log:

    time,upstream_mbar,downstream_mbar
    2016-12-31T23:59:58Z,0,0
    2016-12-31T23:59:59Z,300,0
    2016-12-31T23:59:60Z,300,0
    2017-01-01T00:00:00Z,300,0

- **Right answer:** it finishes, with a passage at `2016-12-31T23:59:59.000Z`. README.md asks for times
  that are "RFC 3339, strictly increasing". These are: that was a real leap second, and RFC 3339
  allows it. NOTES.md makes no exception.
- **What it did:** the run failed with "The log of a can't be read: the time isn't after the one
  before, on line 5.", which isn't true of the log. Without either of the last two rows, it finishes.
  In a log with a sample every 10 s, a step at 23:59:60 is taken, and reported at 00:00:00.

It's rare, since it takes a logger that writes second 60, and a log that spans one.

### For the owner to decide
Each of these was seen, and fits the rules as they're written. The window is 4, the hold 1 and the
threshold 100, with a sample every 10 s, unless it says otherwise.

A wrong passage, with no warning:
1. **One bad reading makes a passage, whatever the hold.** In a flat log, one sample whose upstream
   reads 0 for 1000 lowers the mean before the next sample. That one is a passage, even with a hold of
   10, though the pressure only went back to normal. No page mentions this.
2. **A step across a gap in a log gets the time when logging resumed.** With the logger off from
   06:01:10 to 09:01:20, and the differential higher afterward, the passage is at 09:01:20.
3. **A file that was cut in its last number can make a passage,** with a window of 1. A last row of
   `…,42000,420`, cut from `42000`, was one. With a window of 4 it wasn't.
4. **A noisy rise in the first window is reported late.** 0, 0, 300, 200, 300, 300… has its passage at
   the fifth sample, and not the third.
5. **A pump can take the pig's place.** With no launch or expected speed, one at the launcher left
   every later station unseen. With an expected speed, one at a station that missed the pig had
   `"doubtful":false`. A pig 60 s after another rise was missed. The tickets accepted all three.

A missed pig, with no warning:

6. **A rise that's slow for its window is no step.** 300 mbar over ten samples leaves the station unseen
   with `steps_rejected` 0, though the two means differ by 120. A window of 60 finds it.
7. **Two ditto marks in an ignored column hide the rows between them.** A cell that's just `"` opens a
   quoted cell, and the next one closes it, as CSV has it. A step between them was lost.

Access:

8. **The control room's password can't be changed, and its account can't be shut out.** A new
   `CONTROL_ROOM_PASSWORD` is ignored, and the old one still works. A new `CONTROL_ROOM_NAME` adds a
   second account, and the first still sees every run, though NOTES.md says there's one control
   room. The only way to close the first is to log in as it and delete it.
9. **Names can look alike.** `аnn`, with a Cyrillic а, can join beside `ann`, and the control room can't
   tell them apart by `operator_name`.
10. 2,000 wrong join codes in a row weren't slowed. An /events stream lasted 28 s after its logout.

A refusal that no page explains:

11. A log with 1,001 columns fails, in words about `max_cells` and `read_all`. So does a pressure over
    10,000,000 mbar, in plain words. An operator's 100,001st log gets 507, with only `too_many_files`.

### What was tried
All of it on the built server.
- 2,500 random runs against a separate model in exact fractions, which lists every track. They mixed
  clocks, zones, launches, expected speeds, ties and empty logs. Every report agreed.
- About 70 odd logs and plans: line ends, byte-order marks, quotes, forms of numbers, a log pasted
  twice, the years 0 and 9999, and misspelled or repeated fields.
- A stranger, another operator and the control room on each route about a run. Repeated idempotency
  keys, join codes, a name taken again, and leaving with a backlog.
- Ten kills and stops under four writers. All 948 started runs finished, and /results gave each once.
- Stored logs that were changed, cut, swapped, removed or replaced by a link. Each failed its run by
  name, and a new upload mended it. Uploads that were cut short or overtaken by a start, and downloads
  that were slow, or whose log was replaced or deleted meanwhile.
- Backlogs from 1 to 7 operators. A newcomer's run was always the second to end.
- The limits: 10,000 runs, 100,000 logs, 10,000 steps in reach (0.3 s), and about 1 GiB of logs in five
  runs (4 to 18 s each).

Not tried: a full disk, too little memory, and an operator's 64 GiB.

## 2027-01-07, at 5362f43
A second review of the same code, which looked where the first didn't. It found one bug, which is
worse than the leap second. That one is still open too.

### Bug: when memory runs short, a started run can stay queued until the server is restarted
Call this the large log: 32 MiB, with a row a second from `2027-01-07T06:00:00Z` (1,243,125 rows),
whose `upstream_mbar` is 0 for 5,000 rows and then 300, and whose `downstream_mbar` is 0. Each plan has
bounds of 1 to 4 m/s, a window of 4, a hold of 1, and stations 1,200 m apart with thresholds of 100.

1. Start the server on an empty folder, with `STET_MEMORY=64M`.
2. As ann, create four runs of two stations, give each station the large log, and start all four.
3. As bob, send `POST /runs` with a one-station plan about 20 times a second, for 100 s.

- **Right answer:** each of ann's runs ends. NOTES.md says that if memory runs out, "the replay is
  tried up to 30 more times, a second or more apart. Then the run fails". README.md says that a started
  run finishes despite a passing fault. Without step 3, four such runs of one station all fail in 33 s.
- **What it did:** all four were still `queued` after 200 s, and none had been tried more than about 25
  times. The tries stopped when the server's log said "http: background task 3 was stopped by its memory
  limit". It happened in 3 tries of 3, with four or eight runs.

**It also happens with more memory, and to other operators' runs.** With `STET_MEMORY=512M` and 14,000
drafts of 200 stations stored (330 MB, and writes still accepted), ann started 24 of those runs. For
40 s, bob kept creating and starting runs of one 9 KB log. Six of ann's and two of bob's were still
`queued` over two minutes after the last retry, with the server idle. Then:
- /healthz said `ok`, and a new run with the large logs finished.
- Starting a stuck run again got 409, and so did replacing its log. It had no `problem`.
- After a restart, all eight finished. So no data is lost, but nothing tells an operator or the control
  room that the report isn't coming.

It depends on timing. With 24 runs and a second operator writing, it happened in 1 try of 2 at that
size, and on an empty store in 2 of 4 at 80M and 1 of 6 at 128M. It didn't in 7 tries on an empty store
at 256M or 512M, or in 2 at 1G with 680 MB stored.

### For the owner to decide
Each of these was seen.
1. **No page says how much memory the server needs.** Four workers on 32 MiB logs took it to 260 to
   420 MB, and a draft of 200 stations takes about 22 KB for good. At 64M, a run with such a log always
   fails, with "The server couldn't replay this run. Start it again.", which doesn't help.
2. **A wrong position silences /results.** `?after=null` or `?after=undefined`, as a script with no
   position yet might send, gets 200, no runs, and the same position back. A screen that passes that on
   never shows a run.
3. **The control room has one account, and an account has 20 sessions.** After 20 more logins, the first
   screen got 401. The server's log gives this limit, but no page does.
4. **A data file that's cut short after a kill is taken as it stands.** With the journal cut in half, the
   server started with 14 of 30 runs, and logged only that it had removed 395 bytes. After a clean stop,
   it refuses to start. README.md says nothing of backups.
5. An upload ignores `If-Match` and `If-None-Match`, so it replaces the log even with a wrong tag, though
   a download has an `ETag`.
6. A title may have 200 bytes, so 101 `é` get 400. No page gives that limit.

### What else was tried
All of it on the built server, and all of it held.
- A full disk, imitated by making the store's writes fail with ENOSPC for 45 s during two replays. Writes
  got 507, and the runs stayed queued. Afterward both finished, and /results gave each once.
- Upgrades from the builds at 18d4b14 and baea570, with runs in every status and a job cut off by a kill.
  Saved runs, sessions, logs and a position in /results all carried over.
- A second server on the same folder, a changed or missing journal, a missing blobs folder, and one
  linked to another place, with and without `MORE_DATA`.
- Backlogs from 4 to 40 operators, of up to 1,200 runs in all, and one across a kill. A newcomer's first
  run didn't wait for them. Behind four of the slowest 1 GiB runs, it waited 29 s, as README.md allows.
- 200 uploads to one run at once, 20 starts at once, the same log in two operators' runs with one of them
  deleted, and 101 listeners on /events.
- Uploads that were gzipped, partial or under a reused idempotency key, and resumed downloads of a log
  that had been replaced.
- Cells, headers and fractions of 15 MiB, trailing NULs, UTF-16, and samples a microsecond apart,
  before and after 1970. A `problem` stayed short, and quoted no cell.

Not tried: a disk that's really full, an operator's 64 GiB, and the server's clock going back.
