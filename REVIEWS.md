# Reviews

## 2027-01-07, at e897392

Two bugs, both after the driver has been held up. Everything here was seen with the built program.

**Tried, with nothing wrong:** extreme times, lengths, priorities and names, through the record and
back; 1,500 random plans, for windows and ranks; 300 runs with live news, each killed or stopped,
and carried on; plans for up to 100,000 targets (under 5 s); a night on the real clock; a record
that's a link, a pipe, NIGHT itself, the run's own input or output, in use, replaced or out of room;
closed and full streams; `nohup` and `&`; odd lines of news; a slow disk, with news on a pipe.

Both bugs use this night.json:

    {"dusk": "2027-01-07T19:00:00Z", "dawn": "2027-01-07T20:00:00Z", "targets": [
      {"name": "a", "ra": 10, "dec": 20, "priority": 1, "exposures": 2, "seconds": 300,
       "from": "2027-01-07T19:00:00Z", "until": "2027-01-07T20:00:00Z"}]}

### Bug 1: after a suspension, a saved exposure is lost and a healthy console is called stuck

**Input.** This console, as ./chatty, which prints about 6 KB of status during an exposure:

    #!/bin/sh
    while printf 'tcs> '; read verb frame rest; do
      if [ "$verb" = slew ]; then echo SLEWING; echo TRACKING; continue; fi
      echo "EXPOSING $frame"; sleep 3
      for i in $(seq 300); do echo "guider ok, sample $i"; done
      echo "READOUT $frame"; echo "SAVED $frame"
    done

The driver is suspended during the exposure, and then stopped, as by Ctrl-Z and a later `kill %1`:

    observe run night.json --rehearse 100 --console ./chatty --record r.jsonl < /dev/null &
    sleep 1; kill -STOP $!; sleep 10; kill -TERM $!; kill -CONT $!; wait $!

**Right answer.** `confirmed a, 1 of 2`, frame 1 `saved`, and exit code 143, which is what it gives
with `seq 100`. The console had printed `SAVED 1` and its prompt on time. NOTES.md says that after a
delay the driver "catches up on the console before it calls that stuck".

**What it did.** `the console failed: it stopped answering`, exit code 1, `a 0 of 2`, and all of the
exposure's time discarded. `frames` has frame 1 as `unconfirmed`, so a later run isn't credited with
it. The same happens with no signal, if the driver is resumed after dawn. Resumed before dawn, it
counts the exposure, but first logs that the console is late.

### Bug 2: with news on a terminal, an exposure starts under clouds after a delay

**Input.** Add `"telescope": {"degrees_per_second": 100000, "settle_seconds": 2}` to the night, and
start `observe run night.json --rehearse 1` with standard input on a pseudo-terminal. After 1 s,
during the move, send SIGSTOP. Write these two lines to the terminal, as a weather station that
repeats itself would, wait 5 s, and send SIGCONT:

    {"event": "clear"}
    {"event": "clouds"}

**Right answer.** `clouds have come`, and no exposure, which is what it gives on a pipe. That's
rule 4, and NOTES.md says that after a delay the driver "catches up on the news and checks its plan
before it types".

**What it did.** It typed the exposure, five seconds after the clouds were reported:

    19:00:06  exposing a for 300s, 1 of 2
    19:00:06  clouds have come
    19:00:06  interrupting a: clouds would spoil it

Three more cases go wrong on a terminal, and right on a pipe:

- A slow disk does it with no suspension, against README.md's "A slow disk never lets an exposure
  start under clouds". With `--record` and each sync held for 3 s, the same two lines were written
  during the `expose` line's sync. The exposure was typed, and ran for 3 s.
- With three `clear` lines and then a cancel for `a`, it starts an exposure of `a`.
- If `clouds` and then `clear` come while it's suspended during an exposure, it throws that exposure
  away for clouds that have already gone.

### Gaps for the owner to decide

README.md or NOTES.md allows each of these, but they could hurt.

1. **One `ERROR` line makes an exposure uninterruptible, and the log doesn't say so.** After
   `EXPOSING 1` and `ERROR guider star faint`, a target that was canceled at 19:03 was exposed until
   19:10. There was no `can't interrupt` line. A progress meter with no line ending has the same
   effect, though that's logged.
2. **One idle line can cost the rest of the night.** After `CCD READOUT mode is fast` at the prompt,
   nothing more was typed, and the run ended at dawn with exit code 1. So did a refused slew whose
   prompt was followed by the mount's `TRACKING`.
3. **An exposure can count though the telescope may not be on its target.** A slew that was answered
   by `TRACKING off`, `SLEWING` and `ABORTED` passed for confirmed. And `ERROR mount stopped
   tracking`, just after a good slew's prompt, was logged, and the exposure went ahead.
4. **A live `clouds` that repeats NIGHT's isn't recorded.** With NIGHT's forecast then deleted, the
   next run exposed, though the last live report was clouds. Is that allowed by rule 4?
5. **A stray prompt and then a slow answer put the driver a step ahead.** The console got two slews,
   an `expose` and a third slew. The exposure was logged as failed, and the target got none.
6. **SIGKILL during a readout hangs up on the console at once.** One that exits on SIGHUP never
   saved its image.
7. **Without `--record`, a second run types frame 1 again,** which could overwrite an image.
