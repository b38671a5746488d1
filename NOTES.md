# Notes

## Open questions about the spec

- **What if a canceled target is deleted from NIGHT, and NIGHT's own news then requests that name?**
  The record doesn't say what a cancel was for, so that can't be told from a canceled request whose
  `at` was moved later. It's taken for that: the request is logged and canceled at the start, and
  has a row in the summary. It's never observed either way.

## Rules that must always hold

1. No image is spoiled by the interrupt key: it's never sent from the console's announcement of
   readout until its prompt returns.
2. A target is only credited with exposures that the console confirmed, each of them once, and
   no exposure starts for a target that has all that it asked for.
3. No exposure starts unless its expected length fits the night, and the target's window as the
   scripter gave it.
4. No exposure starts under clouds, or before the console says that it's on the target, with no
   error about the move.
5. Every moment of the run is accounted for, exactly once.
6. Stopping the driver doesn't cut a readout short, unless the console is stuck in it.
7. A console that has refused a command and shown its prompt is never waited for all night, unless
   an answer seems to have begun. Once one does, the console is waited for until dawn or a stop,
   even if that line was an unrelated `ERROR`, or the mount's `TRACKING` after a refused slew.
   README.md has the rule that tells a refusal, and its limit.
8. What's typed and what's accounted never depend on whether anyone is reading the log.
9. However runs end, no frame number is typed twice on one record.
10. A kill or a power cut loses no exposure that was logged as confirmed, while the record could be
    written.
11. Across restarts, a target is credited only with its own confirmed frames, each once, and a real
    night never with a rehearsal's.
12. Each line of the record is safe from a power cut before it's logged and before another command
    is typed. Rules 3 and 4 hold however slow the disk is.
13. Once a target's cancel is taken in, no move to that name and no exposure of it starts, in this
    run or when carrying on.
14. A cancel is never the reason for interrupting another target's exposure.
15. The driver acts on all the news and console output that were waiting.
16. Nothing that the console prints, even without end, keeps a run from ending after dawn or a stop.

## Other rules that a user would notice

- An exposure's expected length includes its readout. Both have to end inside the window.
- A target gets as many exposures as fit, even if that's fewer than it asks for.
- An announcement of readout and the key can cross on the terminal, which is why the key is withheld
  near the end of an exposure and while output is unread. A console that reads out early, at the
  very instant of the key, could still get it, as could one whose driver is frozen between its last
  look and the key. Only the console itself could close that gap.
- Any unfinished line keeps the key back, since it may turn out to announce readout. So a console
  that always leaves one, such as a progress meter, is never interrupted.
- A command is only typed, and an exposure only weighed, within one second of a look at the news (in
  a rehearsal, within a command's allowance), and with no wait for the disk since. Clouds that come
  in that second are weighed like any during the exposure. The key for a stop or a cancel needs no
  such look, since no news can take those back.
- News that comes without a pause doesn't hold up the night. A look ends once it has read as much as
  could have been waiting, which is the whole file after `< FILE`, and otherwise 1 MiB. Until the
  feed does pause, later looks read 64 KiB, which is what an ordinary pipe holds.
- A console that fills its terminal while the driver is held up for more than two real seconds gets
  up to one real second to print the rest, before the driver acts.
- A `LOST` after a `SAVED` for the same frame is logged, and the exposure still counts.
- Urgent requests rank above all other targets. Then a higher priority wins, and then the window
  that closes first. In a plan, a lesser target may delay a better one but never costs it an
  exposure, and only an urgent request may delay another.
- The night is planned again after news, a failure or an interruption, when the plan no longer fits,
  and when it runs out.
- A plan allows one second for each command. In a rehearsal that allowance is at least 20 ms of real
  time, and the key's margin at least 100 ms, so a very fast rehearsal fits fewer exposures.
- At the start and after a failure, the telescope's position is unknown, so a plan allows for the
  longest move. A target that would only fit after a shorter one is left out.
- A slew is never interrupted. It starts just in time for its target, and never before dusk.
- The driver can be suspended. After any delay of more than a command's allowance, it catches up on
  the news and checks its plan before it types, and catches up on the console before it calls that
  stuck or gives up on a command.
- Unread lines of the log are kept in memory, with no limit. Once the night is over the driver waits
  for their reader however long that takes, and a further stop signal doesn't end the wait.
- A weather report that repeats the last one is ignored.
- The newest weather holds, whether it's the file's or live. A run that starts late first takes in
  the file's earlier news. If a delay hides which of two reports is newer, clouds win.
- An exposure that's finished under clouds counts, if the console confirms it.
- After a failure the telescope slews again, and the target is tried again at once. If it keeps
  failing, it rests for a minute or for as long as the failure took, and twice as long each time.
- In the minute after a prompt that came with no answer, an answer begins with its first whole line.
  A `SAVED` for another frame isn't one, and nor is `SLEWING` or `TRACKING` after an `expose`. If
  the console is printing when the minute ends, it gets a command's allowance more.
- That minute is accounted to the command, as moving or as discarded exposing, and a stop waits for
  it.
- A console that's five minutes late is stuck (in a rehearsal, at least five real seconds). That's
  logged, and it's waited for until dawn or a stop. It then gets SIGHUP, and SIGKILL 5 s later.
- A readout is due to end `readout_seconds` after it's first announced, or when its command is due
  if that's later. Announcing it again before the next prompt gains no time.
- After dawn or a stop, only the first new readout gets time of its own, for the sake of rule 16. A
  console that follows each prompt with another is stuck five minutes after that one was due to end.
- A console that exits ends the night.
- Without `--record`, nothing is saved between runs. A restart takes every exposure again and
  numbers its frames from 1, so a console that names its files by frame alone would overwrite them.
- If the driver is killed, the console gets SIGHUP, and any unread lines of the log are lost.
- A line of news that's malformed is logged and ignored.
- So is an urgent request for a name that's already listed. A repeated alert is served once, and a
  supernova in M31 needs a name of its own.
- A name is 1 to 200 bytes, with no control characters, because it's typed into a terminal.
- The accounts run from dusk, or from the start of the run if that's later, to the end of the run.
  They leave out starting the console and waiting for it to exit.
- The system's clock is read once, at the start, and time is counted from there, including any that
  the machine spends asleep. So a correction to the clock isn't followed, a run that starts on a
  wrong clock judges every window by it, and a sleep during a command makes the console late.

### Cancels

- Rule 1 outranks a cancel. In its last two seconds or its readout, a canceled target's exposure is
  finished, and counts if it's confirmed. The console's printing holds the key back as ever.
- An exposure that has been typed, and has yet to begin, is interrupted once it does.
- Another target's cancel doesn't have an exposure weighed again. But if the key is being held back
  for an urgent request that's then canceled, it's no longer pressed for that request.
- If a delay hides whether a live cancel came after NIGHT's urgent request for that name, it's taken
  to have. Two items of NIGHT's news with the same `at` come in the file's order.
- A cancel whose name couldn't be a target's is malformed. One that's ignored isn't recorded.
- A cancel in NIGHT is recorded too, so deleting it from NIGHT doesn't bring its target back. Its
  line has its own `at`, so a rehearsal carries on from no earlier than that. If the line's time had
  to be put later, as when two share an `at`, the next run finds that cancel twice, and logs one as
  ignored.
- It isn't recorded if it was due when the run began, and is no later than dusk or the record's
  latest line. Any later run takes it in from NIGHT, for as long as it's there.
- A cancel that can't be recorded stops the night like any other line. That stop interrupts
  whichever exposure is under way.
- If the record cancels an urgent request, a run takes both in at the start, the request first, even
  if its `at` in NIGHT has been moved later or the clock has been set back.

### The record

- A FILE that can't be written from the very start, as when its folder is missing, gives the summary
  and exit code 3, and starts no console.
- A run refuses a rehearsal's record that has reached dawn with exit code 2, like any night that's
  over.
- The driver waits for the disk as if it were suspended, so a slow disk delays the key and a stop. A
  plan allows no extra time for it.
- After writing an `expose` line, the driver looks at the news and the clock again. If the exposure
  is then called off, or hasn't begun a minute later (in a rehearsal, at least one real second), its
  number is never typed, and `frames` shows it as unconfirmed.
- A frame's start is when its line began to be written, which is a little before it was typed.
- Within a run, each line's `at` is later than the one before, if only by a microsecond.
- If a delay hides whether a live `clear` is newer than NIGHT's clouds, the clouds win, and that
  `clear` is logged but not recorded. A restart would otherwise go by it, and break rule 4.
- When carrying on, clouds also win a tie between two of NIGHT's earlier reports.
- Recorded news is all taken in at the start, even if the clock has been set back to before it.
- A recorded urgent request whose name NIGHT now lists is ignored, like any second one.
- A record that can't be written stops the night as a signal would, and isn't tried again. Moving,
  removing or editing FILE during a run counts as that. An exposure that's confirmed afterward is in
  the log and the summary, but the next run takes it again.
- `frames` and `plan` take an empty FILE for a record with nothing in it.
- A blank line or an unknown field is damage, and so is a frame number below 1 or above 2^62.
