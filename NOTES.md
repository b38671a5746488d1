# Notes

## Rules that must always hold

1. No image is spoiled by the interrupt key: it's never sent from the console's announcement of
   readout until its prompt returns.
2. A target is only credited with its own exposures that the console confirmed, each of them once,
   in this run or an earlier one, and a real night never with a rehearsal's. No exposure starts for
   a target that has all that it asked for.
3. However slow the disk is, no exposure starts unless its expected length fits the night, and the
   target's window as the scripter gave it.
4. However slow the disk is, no exposure starts under clouds, or before the console says that it's
   on the target, with no error about the move.
5. Every moment of the run is accounted for, exactly once.
6. Stopping the driver doesn't cut a readout short, unless the console is stuck in it.
7. A console that has refused a command and shown its prompt is never waited for all night, unless
   an answer seems to have begun. README.md has the rule that tells a refusal, and its limit.
8. Nothing that the console prints, even without end, keeps a run from ending after dawn or a stop.
9. What's typed and what's accounted never depend on whether anyone is reading the log.
10. However runs end, no frame number is typed twice on one record.
11. While the record can be written, each of its lines is safe from a kill or a power cut before
    it's logged and before another command is typed. So no exposure that was logged as confirmed is
    lost.
12. Once a target's cancel is taken in, no move to that name and no exposure of it starts, in this
    run or when carrying on.
13. A cancel is never the reason for interrupting another target's exposure.
14. The driver acts on all the news and console output that were waiting.

## Other rules that a user would notice

NIGHT is the night's file, and FILE is its record.

### The plan

- A target gets as many exposures as fit, even if that's fewer than it asks for.
- Urgent requests rank above all other targets. Then a higher priority wins, and then the window
  that closes first. In a plan, a lesser target may delay a better one but never costs it an
  exposure, and only an urgent request may delay another.
- The night is planned again after news, a failure or an interruption, when the plan no longer fits,
  and when it runs out.
- A plan allows one second for each command, and no extra time for the disk. In a rehearsal that
  allowance is at least 20 ms of real time, so a very fast rehearsal fits fewer exposures.
- At the start and after a failure, the telescope's position is unknown, so a plan allows for the
  longest move. A target that would only fit after a shorter one is left out.
- A slew is never interrupted. It starts just in time for its target, and never before dusk.
- After a failure the telescope slews again, and the target is tried again at once. If it keeps
  failing, it rests for a minute or for as long as the failure took, and twice as long each time.

### The key

- An announcement of readout and the key can cross on the terminal. A console that reads out early,
  at the very instant of the key, could still get it, as could one whose driver is frozen between
  its last look and the key. Only the console itself could close that gap.
- A console that always leaves a line unfinished, such as a progress meter, is never interrupted.
- In a rehearsal, the key's margin of two seconds is at least 100 ms of real time.
- An exposure that's finished counts if the console confirms it, even under clouds or after its
  target's cancel.
- An exposure that's canceled once it has been typed, and before it has begun, is interrupted when
  it begins.
- Another target's cancel doesn't have an exposure weighed again. But if the key is being held back
  for an urgent request that's then canceled, it's no longer pressed for that request.

### The console

- A `LOST` after a `SAVED` for the same frame is logged, and the exposure still counts.
- In the minute after a prompt that came with no answer, an answer begins with its first whole line.
  A `SAVED` for another frame isn't one, and nor is `SLEWING` or `TRACKING` after an `expose`. If
  the console is printing when the minute ends, it gets a command's allowance more.
- That minute is accounted to the command, as moving or as discarded exposing, and a stop waits for
  it.
- In a rehearsal, the five minutes that make a console late are at least five real seconds. When
  dawn or a stop ends the wait for it, it gets SIGHUP, and SIGKILL 5 s later.
- A readout is due to end `readout_seconds` after it's first announced, or when its command is due
  if that's later. Announcing it again before the next prompt gains no time.
- After dawn or a stop, only the first new readout gets time of its own, for the sake of rule 8. A
  console that follows each prompt with another is stuck five minutes after that one was due to end.
- If the driver is killed, the console gets SIGHUP.

### News

- A line of news that's malformed is logged and ignored. So is a live or recorded urgent request for
  a name that's already listed. A repeated alert is served once, and a supernova in M31 needs a name
  of its own.
- A name is 1 to 200 bytes, with no control characters, because it's typed into a terminal. A cancel
  with any other name is malformed.
- A weather report that repeats the last one is ignored.
- The newest weather holds, whether it's NIGHT's or live. A run that starts late first takes in
  NIGHT's earlier news. One that carries on also takes in all the recorded news at the start, even
  if the clock has been set back to before it.
- Two items of NIGHT's news with the same `at` come in the file's order. But among the earlier news
  of a run that carries on, clouds win such a tie too.
- If a delay hides which of two weather reports is newer, clouds win. A live `clear` that loses in
  this way is logged but not recorded, since a restart would go by it, and break rule 4.
- If a delay hides whether a live cancel came after NIGHT's urgent request for that name, it's taken
  to have.
- If the record cancels an urgent request, a run takes both in at the start, the request first, even
  if its `at` in NIGHT has been moved later or the clock has been set back. The record doesn't say
  what a cancel was for, so the same goes when a canceled target is deleted and NIGHT's own news
  then requests that name. That request is never observed, and has a `(canceled)` row.

### The record

- A cancel in NIGHT is recorded with its own `at`, so deleting it from NIGHT doesn't bring its
  target back, and a rehearsal carries on from no earlier than that. It's left out if it was due
  when the run began, and is no later than dusk or the record's latest line, since any later run
  takes it in from NIGHT for as long as it's there.
- Within a run, each line's `at` is later than the one before, if only by a microsecond. If that
  puts a cancel's line later than NIGHT has it, the next run finds the cancel twice, and logs one as
  ignored.
- A frame's start is when its line began to be written, which is a little before it was typed.
- After writing an `expose` line, the driver looks at the news and the clock again. If the exposure
  is then called off, or hasn't begun a minute later (in a rehearsal, at least one real second), its
  number is never typed, and `frames` shows it as unconfirmed.
- A record that can't be written isn't tried again, and its stop interrupts whichever exposure is
  under way. Moving, removing or editing FILE during a run counts as that. An exposure that's
  confirmed afterward is in the log and the summary, but the next run takes it again.
- If FILE can't be written from the very start, as when its folder is missing, no console starts.
- A run refuses a rehearsal's record that has reached dawn, with exit code 2.
- `frames` and `plan` take an empty FILE for a record with nothing in it.
- A blank line or an unknown field is damage, and so is a frame number below 1 or above 2^62.
- Without `--record`, a restart takes every exposure again and numbers its frames from 1, so a
  console that names its files by frame alone would overwrite them.

### Delays and the clock

- The driver can be suspended, and a slow disk holds it up in the same way, which delays the key and
  a stop. It then catches up on the console before it calls that stuck or gives up on a command.
- A command is only typed, and an exposure only weighed, within a command's allowance of a look at
  the news, and with no wait for the disk since. The plan is checked again before each command.
  Clouds that come within that allowance are weighed like any during the exposure. The key for a
  stop or a cancel needs no such look, since no news can take those back.
- News that comes without a pause doesn't hold up the night. A look ends once it has read as much as
  could have been waiting, which is the whole file after `< FILE`, and otherwise 1 MiB. Until the
  feed does pause, later looks read 64 KiB, which is what an ordinary pipe holds.
- A console that fills its terminal while the driver is held up for more than two real seconds gets
  up to one real second to print the rest, before the driver acts.
- The system's clock is read once, at the start, and time is counted from there, including any that
  the machine spends asleep. So a correction to the clock isn't followed, a run that starts on a
  wrong clock judges every window by it, and a sleep during a command makes the console late.

### The log and the accounts

- Unread lines of the log are kept in memory, with no limit, and are lost if the driver is killed.
  Once the night is over the driver waits for their reader however long that takes, and a further
  stop signal doesn't end the wait.
- The accounts leave out starting the console and waiting for it to exit.
