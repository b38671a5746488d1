# Notes

## Open questions about the spec

- **What if a refusal is followed by a line that passes for an answer, and then by no prompt?** That
  could be an unrelated `ERROR`, or the mount's `TRACKING` after a refused slew. Here an answer has
  then begun, so the console is waited for until dawn or a stop, like any that shows no prompt.

## Rules that must always hold

1. No image is spoiled by the interrupt key: it's never sent from the console's announcement of
   readout until its prompt returns.
2. A target is only credited with exposures that the console confirmed, each of them once, and
   no exposure starts for a target that has all that it asked for.
3. No exposure starts unless its expected length fits the night, and the target's window as the
   scripter gave it.
4. No exposure starts under clouds, or before the console says that it's on the target, with no
   error about the move.
5. Every moment of the run is accounted for, exactly once.
6. Stopping the driver doesn't cut a readout short, unless the console is stuck in it.
7. A console that has refused a command and shown its prompt is never waited for all night.
   README.md has the rule that tells a refusal, and its limit.
8. What's typed and what's accounted never depend on whether anyone is reading the log.

## Other rules that a user would notice

- An exposure's expected length includes its readout. Both have to end inside the window.
- A target gets as many exposures as fit, even if that's fewer than it asks for.
- An announcement of readout and the key can cross on the terminal, which is why the key is withheld
  near the end of an exposure and while output is unread. A console that reads out early, at the
  very instant of the key, could still get it, as could one whose driver is frozen between its last
  look and the key. Only the console itself could close that gap.
- Any unfinished line keeps the key back, since it may turn out to announce readout. So a console
  that always leaves one, such as a progress meter, is never interrupted.
- A command is only typed within one second of a look at the news (in a rehearsal, within a
  command's allowance). Clouds that come in that second are weighed like any during the exposure.
- A `LOST` after a `SAVED` for the same frame is logged, and the exposure still counts.
- Urgent requests rank above all other targets. Then a higher priority wins, and then the window
  that closes first. In a plan, a lesser target may delay a better one but never costs it an
  exposure, and only an urgent request may delay another.
- The night is planned again after news, a failure or an interruption, when the plan no longer fits,
  and when it runs out.
- A plan allows one second for each command. In a rehearsal that allowance is at least 20 ms of real
  time, and the key's margin at least 100 ms, so a very fast rehearsal fits fewer exposures.
- At the start and after a failure, the telescope's position is unknown, so a plan allows for the
  longest move. A target that would only fit after a shorter one is left out.
- A slew is never interrupted. It starts just in time for its target, and never before dusk.
- The driver can be suspended. After any delay of more than a command's allowance, it catches up on
  the news and checks its plan before it types, and catches up on the console before it calls that
  stuck or gives up on a command.
- Unread lines of the log are kept in memory, with no limit. Once the night is over the driver waits
  for their reader however long that takes, and a further stop signal doesn't end the wait.
- A weather report that repeats the last one is ignored.
- The newest weather holds, whether it's the file's or live. A run that starts late first takes in
  the file's earlier news. If a delay hides which of two reports is newer, clouds win.
- An exposure that's finished under clouds counts, if the console confirms it.
- After a failure the telescope slews again, and the target is tried again at once. If it keeps
  failing, it rests for a minute or for as long as the failure took, and twice as long each time.
- In the minute after a prompt that came with no answer, an answer begins with its first whole line.
  A `SAVED` for another frame isn't one, and nor is `SLEWING` or `TRACKING` after an `expose`. If the
  console is printing when the minute ends, it gets a command's allowance more.
- That minute is accounted to the command, as moving or as discarded exposing, and a stop waits for
  it.
- A console that's five minutes late is stuck (in a rehearsal, at least five real seconds). That's
  logged, and it's waited for until dawn or a stop. It then gets SIGHUP, and SIGKILL 5 s later.
- A console that exits ends the night.
- Nothing is saved between runs. A restart takes every exposure again and numbers its frames from 1,
  so a console that names its files by frame alone would overwrite them.
- If the driver is killed, the console gets SIGHUP, and any unread lines of the log are lost.
- A line of news that's malformed is logged and ignored.
- So is an urgent request for a name that's already listed. A repeated alert is served once, and a
  supernova in M31 needs a name of its own.
- A name is 1 to 200 bytes, with no control characters, because it's typed into a terminal.
- The accounts run from dusk, or from the start of the run if that's later, to the end of the run.
  They leave out starting the console and waiting for it to exit.
- The system's clock is read once, at the start, and time is counted from there, including any that
  the machine spends asleep. So a correction to the clock isn't followed, a run that starts on a
  wrong clock judges every window by it, and a sleep during a command makes the console late.
