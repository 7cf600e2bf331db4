# Reviews

## 2027-01-07, at 75d1dda
One small bug, which fails a run with a message. No wrong report, lost data, leak or panic was found.

### Bug: a log that has a leap second is refused as out of order
Run a plan with one station, `a`, a threshold of 100, a window of 1 and a hold of 1, on this log:

    time,upstream_mbar,downstream_mbar
    2016-12-31T23:59:58Z,0,0
    2016-12-31T23:59:59Z,300,0
    2016-12-31T23:59:60Z,300,0
    2017-01-01T00:00:00Z,300,0

- **Right answer:** it finishes, with a passage at `2016-12-31T23:59:59.000Z`. README.md asks for times
  that are "RFC 3339, strictly increasing". These are: that was a real leap second, and RFC 3339
  allows it. NOTES.md makes no exception.
- **What it did:** the run failed with "The log of a can't be read: the time isn't after the one
  before, on line 5.", which isn't true of the log. Without either of the last two rows, it finishes.
  In a log with a sample every 10 s, a step at 23:59:60 is taken, and reported at 00:00:00.

It's rare, since it takes a logger that writes second 60, and a log that spans one.

### For the owner to decide
Each of these was seen, and fits the rules as they're written. The window is 4, the hold 1 and the
threshold 100, with a sample every 10 s, unless it says otherwise.

A wrong passage, with no warning:
1. **One bad reading makes a passage, whatever the hold.** In a flat log, one sample whose upstream
   reads 0 for 1000 lowers the mean before the next sample. That one is a passage, even with a hold of
   10, though the pressure only went back to normal. No page mentions this.
2. **A step across a gap in a log gets the time when logging resumed.** With the logger off from
   06:01:10 to 09:01:20, and the differential higher afterward, the passage is at 09:01:20.
3. **A file that was cut in its last number can make a passage,** with a window of 1. A last row of
   `…,42000,420`, cut from `42000`, was one. With a window of 4 it wasn't.
4. **A noisy rise in the first window is reported late.** 0, 0, 300, 200, 300, 300… has its passage at
   the fifth sample, and not the third.
5. **A pump can take the pig's place.** With no launch or expected speed, one at the launcher left
   every later station unseen. With an expected speed, one at a station that missed the pig had
   `"doubtful":false`. A pig 60 s after another rise was missed. The tickets accepted all three.

A missed pig, with no warning:

6. **A rise that's slow for its window is no step.** 300 mbar over ten samples leaves the station unseen
   with `steps_rejected` 0, though the two means differ by 120. A window of 60 finds it.
7. **Two ditto marks in an ignored column hide the rows between them.** A cell that's just `"` opens a
   quoted cell, and the next one closes it, as CSV has it. A step between them was lost.

Access:

8. **The control room's password can't be changed, and its account can't be shut out.** A new
   `CONTROL_ROOM_PASSWORD` is ignored, and the old one still works. A new `CONTROL_ROOM_NAME` adds a
   second account, and the first still sees every run, though NOTES.md says there's one control
   room. The only way to close the first is to log in as it and delete it.
9. **Names can look alike.** `аnn`, with a Cyrillic а, can join beside `ann`, and the control room can't
   tell them apart by `operator_name`.
10. 2,000 wrong join codes in a row weren't slowed. An /events stream lasted 28 s after its logout.

A refusal that no page explains:

11. A log with 1,001 columns fails, in words about `max_cells` and `read_all`. So does a pressure over
    10,000,000 mbar, in plain words. An operator's 100,001st log gets 507, with only `too_many_files`.

### What was tried
All of it on the built server.
- 2,500 random runs against a separate model in exact fractions, which lists every track. They mixed
  clocks, zones, launches, expected speeds, ties and empty logs. Every report agreed.
- About 70 odd logs and plans: line ends, byte-order marks, quotes, forms of numbers, a log pasted
  twice, the years 0 and 9999, and misspelled or repeated fields.
- A stranger, another operator and the control room on each route about a run. Repeated idempotency
  keys, join codes, a name taken again, and leaving with a backlog.
- Ten kills and stops under four writers. All 948 started runs finished, and /results gave each once.
- Stored logs that were changed, cut, swapped, removed or replaced by a link. Each failed its run by
  name, and a new upload mended it. Uploads that were cut short or overtaken by a start, and downloads
  that were slow, or whose log was replaced or deleted meanwhile.
- Backlogs from 1 to 7 operators. A newcomer's run was always the second to end.
- The limits: 10,000 runs, 100,000 logs, 10,000 steps in reach (0.3 s), and about 1 GiB of logs in five
  runs (4 to 18 s each).

Not tried: a full disk, too little memory, and an operator's 64 GiB.
