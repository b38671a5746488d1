# Reviews

Bugs 1 to 5 have since been fixed. Bug 6 and the gaps are still open.

## 2027-01-07, at e897392

Two bugs, both after the driver has been held up. Everything here was seen with the built program.

**Tried, with nothing wrong:** extreme times, lengths, priorities and names, through the record and
back; 1,500 random plans, for windows and ranks; 300 runs with live news, each killed or stopped,
and carried on; plans for up to 100,000 targets (under 5 s); a night on the real clock; a record
that's a link, a pipe, NIGHT itself, the run's own input or output, in use, replaced or out of room;
closed and full streams; `nohup` and `&`; odd lines of news; a slow disk, with news on a pipe.

Both bugs use this night.json:

    {"dusk": "2027-01-07T19:00:00Z", "dawn": "2027-01-07T20:00:00Z", "targets": [
      {"name": "a", "ra": 10, "dec": 20, "priority": 1, "exposures": 2, "seconds": 300,
       "from": "2027-01-07T19:00:00Z", "until": "2027-01-07T20:00:00Z"}]}

### Bug 1: after a suspension, a saved exposure is lost and a healthy console is called stuck

**Input.** This console, as ./chatty, which prints about 6 KB of status during an exposure:

    #!/bin/sh
    while printf 'tcs> '; read verb frame rest; do
      if [ "$verb" = slew ]; then echo SLEWING; echo TRACKING; continue; fi
      echo "EXPOSING $frame"; sleep 3
      for i in $(seq 300); do echo "guider ok, sample $i"; done
      echo "READOUT $frame"; echo "SAVED $frame"
    done

The driver is suspended during the exposure, and then stopped, as by Ctrl-Z and a later `kill %1`:

    observe run night.json --rehearse 100 --console ./chatty --record r.jsonl < /dev/null &
    sleep 1; kill -STOP $!; sleep 10; kill -TERM $!; kill -CONT $!; wait $!

**Right answer.** `confirmed a, 1 of 2`, frame 1 `saved`, and exit code 143, which is what it gives
with `seq 100`. The console had printed `SAVED 1` and its prompt on time. NOTES.md says that after a
delay the driver "catches up on the console before it calls that stuck".

**What it did.** `the console failed: it stopped answering`, exit code 1, `a 0 of 2`, and all of the
exposure's time discarded. `frames` has frame 1 as `unconfirmed`, so a later run isn't credited with
it. The same happens with no signal, if the driver is resumed after dawn. Resumed before dawn, it
counts the exposure, but first logs that the console is late.

### Bug 2: with news on a terminal, an exposure starts under clouds after a delay

**Input.** Add `"telescope": {"degrees_per_second": 100000, "settle_seconds": 2}` to the night, and
start `observe run night.json --rehearse 1` with standard input on a pseudo-terminal. After 1 s,
during the move, send SIGSTOP. Write these two lines to the terminal, as a weather station that
repeats itself would, wait 5 s, and send SIGCONT:

    {"event": "clear"}
    {"event": "clouds"}

**Right answer.** `clouds have come`, and no exposure, which is what it gives on a pipe. That's
rule 4, and NOTES.md says that after a delay the driver "catches up on the news and checks its plan
before it types".

**What it did.** It typed the exposure, five seconds after the clouds were reported:

    19:00:06  exposing a for 300s, 1 of 2
    19:00:06  clouds have come
    19:00:06  interrupting a: clouds would spoil it

Three more cases go wrong on a terminal, and right on a pipe:

- A slow disk does it with no suspension, against README.md's "A slow disk never lets an exposure
  start under clouds". With `--record` and each sync held for 3 s, the same two lines were written
  during the `expose` line's sync. The exposure was typed, and ran for 3 s.
- With three `clear` lines and then a cancel for `a`, it starts an exposure of `a`.
- If `clouds` and then `clear` come while it's suspended during an exposure, it throws that exposure
  away for clouds that have already gone.

### Gaps for the owner to decide

README.md or NOTES.md allows each of these, but they could hurt.

1. **One `ERROR` line makes an exposure uninterruptible, and the log doesn't say so.** After
   `EXPOSING 1` and `ERROR guider star faint`, a target that was canceled at 19:03 was exposed until
   19:10. There was no `can't interrupt` line. A progress meter with no line ending has the same
   effect, though that's logged.
2. **One idle line can cost the rest of the night.** After `CCD READOUT mode is fast` at the prompt,
   nothing more was typed, and the run ended at dawn with exit code 1. So did a refused slew whose
   prompt was followed by the mount's `TRACKING`.
3. **An exposure can count though the telescope may not be on its target.** A slew that was answered
   by `TRACKING off`, `SLEWING` and `ABORTED` passed for confirmed. And `ERROR mount stopped
   tracking`, just after a good slew's prompt, was logged, and the exposure went ahead.
4. **A live `clouds` that repeats NIGHT's isn't recorded.** With NIGHT's forecast then deleted, the
   next run exposed, though the last live report was clouds. Is that allowed by rule 4?
5. **A stray prompt and then a slow answer put the driver a step ahead.** The console got two slews,
   an `expose` and a third slew. The exposure was logged as failed, and the target got none.
6. **SIGKILL during a readout hangs up on the console at once.** One that exits on SIGHUP never
   saved its image.
7. **Without `--record`, a second run types frame 1 again,** which could overwrite an image.

## 2027-01-07, second review, at 841ed81

Four more bugs, all seen with the built program. The code is the same as in the review above, so its
bugs and gaps are still open.

**Tried, with nothing wrong:** 40 random clear nights, which each got all that `plan` promised; 18
crowded nights, with slews up to 20 s slower than planned; plans with thousands of short visits
(under 2 s); 5,000 lines of news from a pipe, a file, a socket and a terminal, with and without a
console that floods its output; an endless flood of news; 600 fractional lengths and positions,
through the record and back; `frames` 1,300 times during a busy run; a record that's touched, linked
or copied during a run, or whose folder is renamed; a console that's suspended; the signals, open
files and environment that a console inherits; names that look like the console's answers.

The bugs use the night.json of the review above.

### Bug 3: a slow start makes the driver finish an exposure that it should interrupt

**Input.** This console, as ./slow. At a speed of 10 it takes 40 s to open the shutter, as for a
change of filter, and then exposes for the whole time:

    #!/bin/sh
    trap : INT
    while printf 'tcs> '; read verb frame seconds rest; do
      if [ "$verb" = slew ]; then echo SLEWING; echo TRACKING; continue; fi
      sleep 4; echo "EXPOSING $frame"
      if sleep $((seconds / 10)); then echo "READOUT $frame"; echo "SAVED $frame"
      else echo "ABORTED $frame"; fi
    done

With `"seconds": 60` in the night, clouds come 10 s after `EXPOSING`:

    (sleep 5; echo '{"event": "clouds"}') | observe run night.json --rehearse 10 --console ./slow

**Right answer.** `interrupting a: clouds would spoil it`, and `0 of 2`. Five sixths of the exposure
were still to go, and README.md says that it "finishes an exposure that has a fifth or less to go,
and interrupts any other".

**What it did.** It counted a frame that was mostly taken under clouds, so that isn't taken again:

    19:00:00  exposing a for 60s, 1 of 2
    19:00:50  clouds have come
    19:00:50  finishing a: it's nearly done
    19:01:40  confirmed a, 1 of 2

- With `"seconds": 300` and clouds at 19:04:10, it finished one that had 90 s to go.
- A cancel is affected too. With `"seconds": 30`, cancel `a` after `sleep 2`. NOTES.md says that "an
  exposure that has been typed, and has yet to begin, is interrupted once it does". But as the
  shutter opened, it logged `finishing a: readout is too close, or has begun`, and took all 30 s.

### Bug 4: a stuck console that repeats READOUT keeps the driver past dawn, and past any stop

**Input.** This console, as ./stuck:

    #!/bin/sh
    while printf 'tcs> '; read verb frame rest; do
      if [ "$verb" = slew ]; then echo SLEWING; echo TRACKING; continue; fi
      echo "EXPOSING $frame"; sleep 3; echo "READOUT $frame"
      while sleep 1; do echo "READOUT $frame timed out, retrying"; done
    done

Dawn comes after 36 s. This sends SIGTERM after 50 s, and SIGKILL 15 s later:

    timeout --foreground -k 15 50 \
      observe run night.json --rehearse 100 --console ./stuck < /dev/null

**Right answer.** `the console is 0:08:20 late`, and at dawn the summary and exit code 1, which is
what it gives if the repeated line lacks the word READOUT. NOTES.md says that a console that's five
minutes late is stuck: "That's logged, and it's waited for until dawn or a stop."

**What it did.** It logged nothing about the console, ran on past dawn, and had to be killed, so
there was no summary. The readout should have ended at 19:05:30:

    19:00:00  exposing a for 300s, 1 of 2
    20:23:19  stopping as soon as the console is free
    20:23:19  finishing a: readout is too close, or has begun

In a faster rehearsal it was still running seven hours after dawn, having had SIGINT, SIGTERM, SIGHUP
and SIGQUIT. An idle console that keeps printing `ccd -110C, READOUT mode fast` does it too. That's
worse than gap 2 above, where the run did end at dawn.

### Bug 5: after the clock is set back, carrying on forgets the latest clouds

**Input.** A real night, whose first run had a clock that was an hour fast, and recorded clouds and
then a clear sky. I wrote that run's record by hand, so as not to set the machine's clock:

    {"event": "night", "dusk": DUSK, "rehearsal": false}
    {"event": "clouds", "at": 50 MINUTES FROM NOW}
    {"event": "clear", "at": 55 MINUTES FROM NOW}

With the night and the window moved to cover the present, carry on twice:

    echo '{"event": "clouds"}' | observe run night.json --record r.jsonl
    observe run night.json --record r.jsonl < /dev/null

**Right answer.** No exposure in the last run. The latest report was clouds, and it's the record's
last line. That's rule 4, and NOTES.md says that "the newest weather holds", and allows for a clock
that has been set back. README.md's "in order of time" would only excuse it if the wrong clock's
times counted.

**What it did.** The first of the two runs rightly ended under clouds. The second logged `clouds have
come` and then `the sky is clear`, exposed `a`, and counted it.

### Bug 6: after a delay, live clouds make the driver ignore NIGHT's cancel

**Input.** Move `a`'s `from` to 19:50, and add this to the night:

    "news": [{"at": "2027-01-07T19:05:00Z", "event": "cancel", "name": "grb"}]

Start `observe run night.json --rehearse 100 --record r.jsonl` with news on a pipe. After half a
second, send SIGSTOP. Write an urgent request for `grb`, with the fields that `a` had at first and
priority 9, and then `{"event": "clouds"}`. Send SIGCONT 4 s later, and then `{"event": "clear"}`.

**Right answer.** `canceled grb`, and no exposure of it, which is what it gives without the `clouds`
line. The request came at about 19:01, four minutes before its cancel, and the weather has no bearing
on that.

**What it did.** It observed the retracted alert, and the summary had `grb 1 of 1`:

    19:07:49  ignored a cancel for grb
    19:07:50  urgent request for grb
    19:07:50  clouds have come
    19:08:39  the sky is clear
    19:08:40  moving to grb

### More gaps for the owner to decide

README.md or NOTES.md allows each of these, but they could hurt.

8. **The weather feed can die unnoticed.** When standard input ends, the log says nothing, and the
   exposures go on. A `clouds` line with one more field, such as `at` or `cover`, is logged as
   malformed, and the exposures go on then too.
9. **The best urgent request can wait hours for a lesser one.** A burst of priority 9 came at 19:01,
   during an urgent series of priority 1 whose window closed first. The move to it began at 21:24.
10. **The best target is given no margin.** A target of priority 1 was planned ahead of one of
    priority 9, which then had 6 s to spare. The first readout took 15 s longer than expected, and
    the better target got nothing.
11. **A target can have "no room" in a night that's mostly empty.** Three targets each want 3,000 s:
    A (priority 3) at any time in ten hours, B (2) from 19:55 to 20:55, and C (1) from 19:00 to
    20:00. The plan is A, B and no room for C, though C, B, A fits with seven hours to spare.
12. **Rests outlast an outage.** The console answered `ERROR dome closed` until about 20:15. The
    only target's rest had by then grown past its window's end at 21:00, so the run gave up at 19:53,
    with exit code 0.
