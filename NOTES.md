# Notes

## Rules that must always hold
1. A pig never goes backward: accepted passages increase strictly in both distance and time.
2. The speed between two consecutive passages is within the bounds that I declared for the run, and no
   passage is out of reach of my launch.
3. A step is reported only where the mean after it is at least my threshold above the mean before it,
   the rise holds for the number of samples that I set, and no sample in the window before it is raised.
4. A log has no step if, apart from one dip of at most half a window, its samples span less than the
   threshold.
5. A passage's time, plus its station's `clock_ahead_s`, is the time of a step in that station's log.
6. Each of my stations is in the report exactly once, with one passage or as unseen.
7. With an expected speed, no track has more passages than the report, and none with as many has a
   smaller miss. A passage marked `"doubtful":false` is in every longest track.
8. A run that I started finishes or fails without needing a restart, even when memory runs short. A
   restart doesn't cost it its report, and the report never changes.
9. Another operator's backlog doesn't hold up my run.
10. No other operator can see or change my runs, and they're never shown under another account's name.
11. While a join code is set, nobody gets a new operator's account without it.
12. Once the control room's name or password is replaced, the old login and its tokens see nothing.

## Other rules

### Logs
- A log is parsed by the job, and not as it's uploaded. One bad row fails the run, whose `problem`
  names the station and the line.
- A station whose logger was off needs a log with only the header, and is reported unseen.
- An upload ignores `If-Match` and `If-None-Match`, and replaces the log whatever its `ETag` is.
- A log's other columns are ignored, but the whole log has to be UTF-8. Two columns can't have the
  same name, though several may have none.
- A log's last row needs no line end, so a file that was cut in the middle of its last number is read
  as it stands. With a window of 1, that can make a passage.
- A cell that's just `"`, such as a ditto mark in an ignored column, opens a quoted cell, as CSV has it.
  The next one closes it, and the rows between them are lost with no warning.
- A log's times are kept to the microsecond. Finer digits are dropped, so two samples in the same
  microsecond fail the run.
- A time that's written outside the years 0 to 9999 in UTC fails the run, even if its station's
  `clock_ahead_s` would bring it inside them.
- A row at 23:59:60 UTC fails the run if it's on any day but June 30 or December 31, or if it's on the
  last day of 9999.

### Steps and passages
- A step needs a whole window of samples on each side, so one at the very end of a log is missed.
- A rise inside a log's first window is known only by that window's last sample. If noise takes that
  one under the threshold, the rise can be reported up to a window late.
- Speed bounds include their ends.
- Without an expected speed, the first passage is the earliest step in reach at the nearest station that
  has one, and no choice is ever revisited. If that step was really a pump starting, later stations may
  be reported unseen.
- After an unseen station, a passage follows the last one that was accepted.
- A launch's times are cut to the microsecond, like a log's, before they're compared with each other
  or with a step. The plan shows them in UTC. The pig may have left at any instant between them, even
  one that falls between two microseconds.
- A launch isn't a passage, and the way from 0 m to the first passage adds nothing to a track's miss.
- A `launch` or an `expected_speed_m_per_s` that's null counts as left out.
- With an expected speed, an unseen station says nothing of doubt, even if one of its steps is in a
  longest track.

### Runs and their jobs
- A plan can't be edited, and a finished run can't be started again, so other settings take a new run.
  A failed run's logs can be replaced, and it can be started again. A run may be deleted in any status.
- A run is replayed by the rule for steps that the server has when its job runs, even if it was
  queued before an upgrade.
- A run shows as `queued` while it's being replayed. If the disk is full, it stays queued until its
  report can be saved.
- A run with too many steps in reach only fails once all its logs have been read, so that an
  unreadable one is reported first.
- If a log can't be read from the disk, or there's no memory for the replay or its report, it's tried
  up to 30 more times, a second or more apart. Then the run fails, and its `problem` gives the last
  try's trouble: the log to upload again, or the word "memory".
- One operator may have all four workers. Only their four oldest queued runs are tried, so four that are
  being retried hold up that operator's later ones, and nobody else's.
- After an operator leaves, their runs go a few at a time, so the control room may see some of them
  for a little longer. Their `operator_name` is then left out, and isn't sent as null.
- A `POST /runs` that repeats an `idempotency-key` gets its first reply as it was, even after an upgrade.

### Results and events
- /results has the runs that have ended as they are now, so it leaves out one that has since been
  deleted or queued again. A `changed` event may then bring nothing new.
- A position is 32 lower-case hex digits. Any `after` of that form is taken, even one that the service
  never gave.
- An open /events stream outlasts a logout by up to 30 s. Its events carry nothing about a run.

### Accounts
- Someone else's run gets 404, as if it didn't exist. So does the control room if it tries to change
  an operator's run.
- If the control room deletes its account, the next start with both settings makes a new one. Its name
  isn't reserved meanwhile, and if an operator takes it, the server won't start until
  `CONTROL_ROOM_NAME` is changed.
- A former control room's right password gets 403, and nobody can join under its name. A run that it
  had started still finishes.
- Names that differ only in case are one account, so such a change to `CONTROL_ROOM_NAME` does nothing.
  Names that only look alike, such as `ann` with a Latin or a Cyrillic first letter, are two accounts.
  The control room can tell their runs apart by `operator`.
- An empty `CONTROL_ROOM_NAME` counts as unset. With a name, an empty `CONTROL_ROOM_PASSWORD` is refused
  like any other bad password, and an unset one stops a new server that has no accounts.
- A join without the right code gets 403 before its name and password are looked at, and doesn't
  count toward its address's limit on sign-ups. Wrong guesses at the code aren't limited. A request
  that's too large gets 413 or 431, with or without the code.
- `JOIN_CODE` is taken as it's written, and isn't trimmed. HTTP can't send a value that has a space
  at either end or a line break, so with such a code nobody can join.
