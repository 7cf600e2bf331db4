# Pig Run Replay Service

Pipeline operators send cleaning and inspection pigs down their lines, and afterward need to know where
each one passed. A pig that passes a station makes a step in the differential pressure across it. This
HTTP service replays the stations' pressure logs to find those steps.

An operator creates a run, uploads each station's log and starts the run. A background job then reports
the passages, the speed on each segment between them, and the stations where the pig went unseen. The
control room watches every operator's reports arrive.

## A first replay

Build the server and start it. It listens on 127.0.0.1:8080, and keeps its data in the folder data/.

    stet build
    CONTROL_ROOM_NAME=control CONTROL_ROOM_PASSWORD='a long passphrase' tmp/main

A run begins with a *plan*, which describes the line and says what counts as the pig. This one is
sample/plan.json:

    {
      "title": "North line, cleaning pig",
      "speed_m_per_s": {"min": 0.5, "max": 5},
      "window_samples": 3,
      "hold_samples": 2,
      "stations": [
        {"name": "launcher", "distance_m": 0, "threshold_mbar": 100},
        {"name": "valve", "distance_m": 600, "threshold_mbar": 100},
        {"name": "receiver", "distance_m": 1350, "threshold_mbar": 100}
      ]
    }

It has three stations, and gives each one's distance from the launcher. At each of them, a step is a
rise of at least 100 mbar from the mean of three samples to the mean of the next three, and the rise has
to hold for two samples. A step is a passage only if the pig could have come from the previous passage
at 0.5 to 5 m/s.

Each station also needs a *log*, which is CSV with these three columns. Its times are in RFC 3339 and
increase strictly, and its pressures are whole numbers. The differential is upstream less downstream, so
these first rows of sample/launcher.csv have a rise of about 300 mbar at 06:03:

    time,upstream_mbar,downstream_mbar
    2027-01-07T06:00:00Z,42050,42000
    2027-01-07T06:01:00Z,42052,42000
    2027-01-07T06:02:00Z,42054,42000
    2027-01-07T06:03:00Z,42351,42000
    2027-01-07T06:04:00Z,42353,42000
    2027-01-07T06:05:00Z,42350,42000

In another terminal, join as an operator, create the run, upload its logs and start it. This needs curl
and Python.

    api=127.0.0.1:8080
    field() { python3 -c "import json, sys; print(json.load(sys.stdin)['$1'])"; }
    token=$(curl -s $api/join --json '{"name":"ann","password":"a long password"}' | field token)
    auth="Authorization: Bearer $token"

    run=$api/runs/$(curl -s $api/runs -H "$auth" --json @sample/plan.json | field id)
    for station in launcher valve receiver; do
      curl -s $run/logs/$station -H "$auth" -T sample/$station.csv
    done
    curl -s $run/start -H "$auth" -X POST
    sleep 1
    curl -s $run -H "$auth"

The last reply has `"status":"finished"` and this `report`. The valve's log has only a spike of one
sample, which didn't hold, so the pig went unseen there.

    {"passages": [{"station":"launcher","distance_m":0,"at":"2027-01-07T06:03:00.000Z"},
                  {"station":"receiver","distance_m":1350,"at":"2027-01-07T06:12:00.000Z"}],
     "segments": [{"from":"launcher","to":"receiver","speed_m_per_s":2.500}],
     "unseen":   [{"station":"valve","distance_m":600,"steps_rejected":0}]}

The control room reads /results for the runs that have ended, and listens to /events to learn when there
are more. The last command goes on until you stop it.

    token=$(curl -s $api/login --json '{"name":"control","password":"a long passphrase"}' | field token)
    curl -s $api/results -H "Authorization: Bearer $token"
    curl -sN $api/events -H "Authorization: Bearer $token"

## What counts as a step

A sample is *raised* if all of these are true. The window before it is the `window_samples` samples
that come just before it, and the threshold is its station's `threshold_mbar`.

- The mean of the `window_samples` samples from it on is at least the threshold above the mean of the
  window before it.
- So is each of the `hold_samples` samples from it on.
- It's at least the threshold above more than half of the samples in the window before it.

A raised sample is a *step* if no sample in the window before it is raised. The samples of a log's first
window can't be tested and are never steps, but the last of them counts as raised if it's at least the
threshold above their mean, and above more than half of them by as much.

The rule can miss a pig, or take something else for one, and the report gives no warning of that.

**A slow rise needs a longer window.** With a threshold of 100, a rise of 300 mbar that's spread over ten
samples is no step for a window of 4. A window of 60 finds it.

**A pig that closely follows another rise is missed.** That happens if fewer than
`window_samples` samples lie between the other rise's last raised sample and the pig's first. A
sharp rise stays raised for up to half a window, so one that came a window and a half or more before
the pig doesn't hide it.

**The end of a long dip can be taken for the pig.** In a steady log, a dip of up to half a window makes
no step. A longer one, or any dip with a window of 1, can't be told from a real fall and rise. So choose
a window of at least twice as many samples as a gauge may drop out for.

**A step across a gap in a log gets the time when logging resumed.** Windows count samples, however far
apart they are. If a logger was off from 06:01 to 09:01 and the differential is higher afterward, the
step is at 09:01.

A row in a leap second (23:59:60 UTC on June 30 or December 31) is left out, in whatever zone it's
written. Its cells still have to be valid, and its line still counts in a `problem`.

## Telling the pig from a pump

A pump that starts makes a step too. By default a station's passage is its earliest step that fits
the passage before, so a pump can take the pig's place. A plan has two optional fields to prevent
that, alone or together. One that breaks its rules gets 400, with a message that names it.

    "launch": {"earliest": "2027-01-07T06:25:00Z", "latest": "2027-01-07T06:30:00Z"},
    "expected_speed_m_per_s": 2

**`launch`** says when the pig left 0 m, whether or not a station is there. Both times are needed,
and they may be equal. A step at 0 m is *in reach* if it's between them, ends included. One farther
on is in reach if a pig that left between them would get there then, at a speed within the bounds.
Only a step in reach can be a passage. Without `launch`, every step is in reach.

**`expected_speed_m_per_s`** says about how fast the pig went, which must be within the bounds. A *track*
is any choice of steps in reach in which each is farther and later than the one before, at a speed
within the bounds. It may skip any station. The *longest* tracks have the most passages, and the
report is the one of those with the least total miss. A segment's miss is how far its time is from
its distance over the expected speed, early or late. In a tie, the first passage that differs
decides: the nearer station wins, and then the earlier time. Each passage then has two more fields:

- `doubtful` is true if some longest track lacks this very passage.
- `other_times` has the times of this station's other steps that are in some longest track, earliest
  first, and only the first five.

**A false step that lengthens the track is taken, and needn't be marked.** So at a station that
missed the pig, a pump that starts at a plausible time is reported with `"doubtful":false`.

## A logger whose clock is off

A station may have `clock_ahead_s`, which is how many seconds its logger's clock is ahead of the true
time, by up to a day either way. If it's left out or null, the clock is right, and the run's `plan`
doesn't show the field.

    {"name": "valve", "distance_m": 1200, "threshold_mbar": 100, "clock_ahead_s": 120}

| At a true 06:20, the logger writes | Its clock is | `clock_ahead_s` |
|-|-|-|
| 06:22 | two minutes fast | 120 |
| 06:18 | two minutes slow | -120 |
| 07:20 | an hour fast, as if left on summer time | 3600 |

In each case the report says 06:20. A passage's `at` and its `other_times` are the log's times less
`clock_ahead_s`. Passages are chosen, and speeds worked out, by those true times, so **give a `launch`
in true time too.** The log itself isn't changed, and is downloaded as it was uploaded.

If any time in a log would be outside the years 0 to 9999 once it's corrected, the run fails, and its
`problem` names the station.

## Routes

Joining and logging in each take a `name` and a `password`, and return a `token`. Every other route but
/healthz needs it, in the header `Authorization: Bearer TOKEN`.

| Route | What it does |
|-|-|
| `POST /join` | Makes an operator's account, and logs in to it |
| `POST /login`, `POST /logout` | Gives a new token, or ends the one that's sent |
| `DELETE /me` | Deletes the account and its runs. From ten minutes after the login, it needs the `password` too |
| `POST /runs` | Creates a `draft` run from a plan like sample/plan.json |
| `PUT /runs/:id/logs/:station` | Uploads or replaces a log. `GET` downloads it |
| `POST /runs/:id/start` | Makes the run `queued`, once it has no `missing_logs` |
| `GET /runs/:id` | The run, with a `report` if it's `finished`, or a `problem` if it has `failed` |
| `GET /runs?limit=&from=` | Lists runs, newest first. Pass the reply's `next` as `from` |
| `DELETE /runs/:id` | Deletes the run and its logs |
| `GET /events` | Sends the server-sent event `changed` at once, and again when a run finishes or fails |
| `GET /results?after=` | Up to 20 such runs, whole, in the order that they ended. Pass the reply's `position` as `after`, until there are no more. An `after` that's neither empty nor in a position's form gets 400 |
| `GET /healthz` | Says that the server is up |

Each reply about a run has its `operator`, which is an account's id, and that account's
`operator_name`, unless they have left.

## Limits

Each range includes its ends. A plan that's outside one of these gets 400, with a message that names the
field.

| In a plan | Limit |
|-|-|
| `title` | 1 to 200 bytes of UTF-8, in which `é` takes two |
| `min` and `max` in `speed_m_per_s` | 0 to 1,000, with up to three decimals |
| `expected_speed_m_per_s` | Above 0 and within those bounds, with up to three decimals |
| `window_samples`, `hold_samples` | 1 to 1,000 |
| `stations` | 1 to 200, of which no two share a name or a distance |
| A station's `name` | 1 to 64 ASCII letters, digits, `-` or `_` |
| `distance_m` | 0 to 20,000,000, in whole metres |
| `threshold_mbar` | 1 to 10,000,000, in whole millibars |
| `clock_ahead_s` | -86,400 to 86,400, in whole seconds |

| Elsewhere | Limit | Past the limit |
|-|-|-|
| A request's body, apart from a log | 64 KiB | It gets 413 |
| A log | 32 MiB | The upload gets 413 |
| A log's columns | 1,000 | The run fails, with "too many cells" in its `problem` |
| A pressure | 10,000,000 mbar either way | The run fails, and names the line |
| A run's logs together | 1 GiB | The upload gets 409 |
| A run's steps in reach, only if it has an expected speed | 10,000 over all its stations | The run fails, and names the station that has the most |
| An operator's runs | 10,000 | A new one gets 409 |
| An operator's logs | 100,000 | The upload gets 507, with `too_many_files` |
| An operator's logs together | 64 GiB | The upload gets 403, with `over_quota` |
| The `limit` of `GET /runs` | 1 to 200, and 50 if it's left out | It gets 400 |
| An account's tokens, even the control room's | 20 | A login ends the one that has gone unused the longest |
| A token's age | 30 days | It gets 401 |

## Running a server

The server listens on `HOST` and `PORT`, which are 127.0.0.1 and 8080 unless you set them. It keeps its
data in the folder that `DATA` names, or else in data/.

**On any shared network, set `JOIN_CODE`,** or anyone who can reach the service can join, and fill its
memory or its disk. Choose a random code of at least 16 characters. With a shorter or an empty one,
the server doesn't start. `POST /join` then needs the header `Join-Code` with exactly that value, and
otherwise gets 403. Existing accounts never need the code, so it can be changed at any restart.

At each start that has both `CONTROL_ROOM_NAME` and `CONTROL_ROOM_PASSWORD`, they decide who the control
room is. **To withdraw its password, restart with a new one,** which also ends the account's tokens. A
new name shuts out every earlier control room, and keeps its runs. A later start may name it again. If
the name is an operator's, or joining would refuse the name or the password, the server says which
setting is wrong and doesn't start. A start without both settings changes no account.

**Give the server 512 MB of memory, plus twice what its runs take.** Every run is kept in memory, apart
from its logs. Allow 2 KB for each run and 1 KB for each of its stations, so 1 GB suits 10,000 runs
of 20 stations. The limit is `STET_MEMORY`, as in `STET_MEMORY=1G`, or else the container's or the
machine's. With too little, a run is retried for about half a minute, and then fails with "memory" in
its `problem`. At 64 MB, that happens to any run with a 32 MiB log. Once the runs fill three quarters of
the limit, requests that add data get 507.

**To back up the data, stop the server and copy its whole folder,** which has the accounts, the runs and
the logs. Stop it with Ctrl-C or SIGTERM, and wait until it has exited. Queued runs carry on at the next
start. Keep the copy on another machine.

    cp -a data ../data-backup

To restore it, start the server with `DATA` naming a copy of the backup. Set `DATA_THERE=1` too, so that
a wrong path stops the server, which would otherwise start with no data. The server can't tell that
you've made such a copy, so its log still says that it knows of no backup.

**Don't copy the folder of a server that's running or was killed.** If a file of its runs is cut short in
such a copy, the server takes it as it stands, and starts without the latest ones.

## What's proved
The proofs are about calls that return, and trust Stet's libraries, such as the store.

**A report**
- Passages increase strictly in distance and in time. The speed between consecutive ones is within
  the run's bounds, both exactly and as it's rounded for the report.
- A passage's time, plus its station's `clock_ahead_s`, is that of a step, as defined above, in that
  station's own log, under its own threshold and the run's window and hold. The other rules here go
  by the corrected times.
- There's no report if any sample's time would be corrected outside the years 0 to 9999. The only
  other reason for calling a log bad is that it was refused as it was read.
- At a station with no `clock_ahead_s`, or with 0, the steps keep their logged times, and the
  correction never fails the run.
- No step comes within `window_samples` samples after a raised sample. A log that's steady apart from
  one jump has at most one step, if its noise spans less than the threshold.
- A log has no step if, apart from one dip of at most half a window, its samples span less than the
  threshold.
- No passage is out of reach of the launch. Past 0 m, a step is in reach just when a pig that left
  during the launch could have made it.
- Without an expected speed, a passage is its station's earliest step in reach that follows the
  previous passage at a speed within the bounds. A station is unseen only if it has no such step.
- With an expected speed, no track has more passages than the report, and none with as many has a
  smaller miss. A passage marked `"doubtful":false` is in every longest track. How ties are broken,
  that a doubtful passage really is in doubt, and what's in `other_times` are only tested.
- A passage has `doubtful` and `other_times` if and only if its plan has an expected speed.
- All of an unseen station's steps count as rejected, in reach or not.
- A report names each of its plan's stations exactly once, at its distance, and names no other.
- Each segment joins two consecutive passages. Its speed is their distance over their time, to the
  nearest 0.001 m/s, with halves rounded up.
- The samples that are read from a log have strictly increasing times.

These rules say that a report is right if there is one, and not that a run gets one. They go by the
plan as it's stored, and by the samples that were read from each station's stored log. What comes
before and after is only tested:
- reading the plan, and keeping each upload under the right station
- reading a log from the disk, deciding whether it's valid, and getting its samples from it, which
  leaves out a leap second's
- saving the report unchanged, fetching the run that was asked for, and writing it as JSON

A report that an earlier version saved stays as it is, with the steps that that version found.

**A run,** for every route and job
- Nothing changes one operator's run on behalf of another.
- A run begins as a draft, and its plan never changes. It's queued only once each station has a log.
- A queued run keeps its logs, and can only finish, fail or be deleted. A finished run never
  changes, though it can be deleted.
- A job gives a run no report but the one from replaying that run. That the run still has the same
  plan and logs is checked each time that a report is saved.

**Who can see or start a run**
- Only a run's operator and the control room can read it.
- When an operator shows, starts or deletes a run, or uploads or downloads a log, the answer is the
  same as if another operator's run didn't exist. The time that it takes may differ.
- An operator is allowed to start their own draft or failed run, once it has all its logs.

These are proved of the check that each route makes before it acts, and they trust sign-in. That each
route makes its check, and for its real caller, is only tested. So is what /runs, /results and /events
give away through a count or a position.

**Joining**
- Nobody joins without passing the check of the join code. If there's a code, a request passes just
  when its `Join-Code` header is exactly that code. That the check uses the code in `JOIN_CODE` is only
  tested.

## What's only tested
Besides the parts that are named above:
- A clean rise is reported at its own sample or not at all. A noisy one is reported at its own
  sample if it clears the threshold by more than its noise, and has a whole window before it.
- A slow rise is found only by a longer window, and a step across a gap has the time after the gap.
- With an expected speed, the passages, `doubtful` and `other_times` agree with a model that lists
  every track, on short lines with many ties.
- A bad `launch`, expected speed or `clock_ahead_s` is refused by name.
- A plan shows `clock_ahead_s` only where it was given a number. `other_times` are corrected by it,
  a downloaded log isn't, and a run that fails over a corrected time names the station.
- A run with too many steps in reach names the right station, unless one of its logs can't be read.
  Choosing among 10,000 takes under ten seconds, and was measured at about half a second.
- A started run finishes despite crashes, power losses, a full disk or a passing fault. If one of
  its logs has been lost or damaged on the disk, it fails, and names the log.
- A started run finishes or fails with no restart when memory is short. The test with a real limit takes
  minutes, so run it by hand, after `stet build`:
  `PROGRAM=$PWD/tmp/main PORT=8099 URL=http://127.0.0.1:8099 DATA=$(mktemp -d) stet run slow/short_memory.stet`
- Operators take turns at the four workers. A job that has begun runs to its end, so a run may wait
  for one of those, but not for a backlog. The largest takes about 10 s, or 40 s for the worst logs.
- /runs and /results list the right runs in the right order, and the live feed gives each ended run
  once.
- No reply or event tells another operator of a run, its uploads, its job or its result.
- A join without the code gets the same 403 whatever its name. The code is never sent back, printed
  or saved, and one that's too short stops the server before it opens its data.
- Once the control room's name or password is replaced, the old login and its tokens see nothing, and
  operators' still work. A start that's refused changes no account.
- A run shows its own operator's name, and none once they've left, even if the name is taken again.
- An operator who leaves takes their runs and logs with them.

## What's checked at run time
The limits are checked as the server runs. Tests go just past each of them, except for those on a speed,
a request's body, a token's age, and an operator's 100,000 logs and 64 GiB.
