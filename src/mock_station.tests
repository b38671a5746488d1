// An observatory in simulated time. It checks the night's rules from the console's side, at every
// keystroke, and calls nothing of the driver's to do so.
import ./ledger { Activity }
import ./night { Bulletin, Name, Position, Target }
import ./protocol { Command, Reply }
import ./record { Entry, Opening, Record }
import ./samples { dusk }
import ./station { Event, Station }

// How the console treats one command.
pub type Quirk =
  | normal
  | slow   // It takes three minutes longer.
  | early  // The shutter closes halfway through.
  | late   // The shutter closes 320 s late, just before the console would count as stuck.
  | refused
  | ignored   // It shows its prompt, and never answers.
  | hesitant  // It shows a stray prompt, and answers after its hesitation.
  | lost      // The readout ends with no image.
  | wrong_frame
  | deaf  // It ignores the interrupt key.
  | hung
  | crashed

// Something that happens at a given time. The driver learns of it after the terminal's lag.
data Happening { at: Moment, event: Event }

pub shared type MockStation {
  pub quirks: List<Quirk> = [],  // one for each command, after which the console is normal
  pub lag: Duration = 0s,
  pub shows_meter: Bool = false,  // It has an unfinished line on show while it exposes.
  pub hesitation: Duration = 59s,
  pub shutter_delay: Duration = 0s,  // It's silent for this long before each exposure.
  // what follows an ignored command's prompt, in order
  pub idle_talk: List<(Duration, Reply)> = [],
  pub typed_at: List<Moment> = [],
  pub weather: List<Bulletin> = [],
  pub live_news: List<Bulletin> = [],    // what has yet to come on standard input, in order
  pub stalls: List<Duration> = [],       // how long the driver is suspended at each line of its log
  pub record_file: Text = "",            // It's empty if no record is kept.
  pub disk_delays: List<Duration> = [],  // how long each line of the record takes
  pub disk_room: Int? = none,            // how many more lines can be written
  pub has_disk_failed: Bool = false,
  pub hears_news_all_night: Bool = false,
  live_requests: List<Text> = [],  // the names of the urgent requests that came on standard input
  live_cancels: List<Text> = [],
  pub canceled: List<Text> = [],  // the targets that the log of any run has called canceled
  has_ended_news: Bool = false,
  pub stop_at: Moment? = none,
  has_stopped: Bool = false,
  pub crash_at: Moment? = none,
  pub lines: List<Text> = [],
  pub saved: List<Text> = [],          // the target of each image whose confirmation was delivered
  started: List<(Text, Moment)> = [],  // each exposure's target, and when it was typed
  pub keys: Int = 0,
  pub interrupted: List<(Name, Moment)> = [],  // each key's target, and when it was pressed
  pub time: Moment = dusk,
  pub dawn: Moment = dusk + 10h,
  pub spent: Map<Activity, Duration> = Map(),  // what the console did while the driver waited
  pub kept_exposing: Duration = 0s,            // the shutter time of the images in `saved`
  work: Activity = :waiting,                   // what the last command began
  output: List<Happening> = [Happening { at: dusk - 10h, event: :reply(:prompt) }],
  position: Position? = none,
  quirk: Quirk = :normal,
  frames: Map<Int, (Text, Duration)> = Map(),
  shutter_closes: Moment = dusk,
  readout_ends: Moment = dusk,
  in_doubt_until: Moment = dusk,  // a minute after the prompt that followed an ignored command
}

pub fn MockStation.new() -> MockStation { MockStation {} }

pub fn MockStation.recorded(self) -> Record {
  record.parse(@record_file) catch damage { panic("{damage}") }
}

// Takes up a record's file that holds this, and begins it if it's empty. Returns what it held.
pub fn MockStation.open_record(edit self, source: Text) -> Record {
  @record_file = source
  past = @recorded()
  if @record_file.is_empty() { @record_file = Opening { dusk, is_rehearsal: true }.line() }
  past
}

// Starts a new console after this long. The sky, the record and the images stay as they are.
// Live news that no run has read by then was never given, since a run has its own standard input.
pub fn MockStation.restart(edit self, after: Duration) {
  time = @time + after
  unread = @live_news.filter(bulletin => bulletin.at <= time)
  self = MockStation {
    time,
    weather: @weather.filter(bulletin => not unread.has(bulletin)),
    live_news: copy @live_news[unread.size..],
    record_file: @record_file,
    frames: @frames,
    saved: @saved,
    canceled: @canceled,
  }
}

// Whether the record already has what this line of the log tells of, if that has to be there.
fn MockStation.is_on_record(self, line: Str) -> Bool {
  if @record_file.is_empty() or @has_disk_failed { return true }
  if line.contains("  confirmed ") { return @recorded().frames.last()?.is_saved == true }
  if line.cut_text("  canceled ").1 is some(name) and @live_cancels.has(name) {
    return @recorded().news.any(each => each.news.value is :cancel(cancel) and cancel.name == name)
  }

  (_, some(name)) = line.cut_text("  urgent request for ") else return true
  not @live_requests.has(name)
    or @recorded().news.any(each => each.news.value is :urgent(asked) and asked.name == name)
}

fn MockStation.say(edit self, after: Duration, reply: Reply) {
  @output.push(Happening { at: @time + after, event: :reply(reply) })
}

// Whether the console has closed the shutter on an image, and has yet to finish with it.
pub fn MockStation.is_reading_out(self) -> Bool { @shutter_closes <= @time < @readout_ends }

pub fn MockStation.starts_of(self, name: Str) -> List<Moment> {
  @started.filter(((exposed, _)) => exposed == name).map(((_, moment)) => moment)
}

fn MockStation.is_cloudy(self) -> Bool {
  so_far = @weather.filter(each => each.at <= @time and each.news.value is :clouds | :clear)
  so_far.sorted_by(each => each.at).last()?.news.value == :clouds
}

fn MockStation.has_unread_output(self) -> Bool { @output.any(happening => happening.at <= @time) }

// A look takes up to a millisecond, and can't find what comes meanwhile.
fn MockStation.has_unread_news(self) -> Bool { @live_news.any(each => each.at + 1ms < @time) }

fn MockStation.is_mid_line(self) -> Bool { @shows_meter and @time < @shutter_closes }

fn MockStation.activity(self) -> Activity {
  if @is_reading_out() { return :reading_out }
  if not @output.is_empty() or @time < @in_doubt_until { return @work }
  if @is_cloudy() { :clouded } else { :waiting }
}

fn MockStation.pass_time(edit self, until: Moment) {
  if until <= @time { return }
  activity = @activity()
  @spent.get_or_insert(activity, 0s) += until - @time
  @time = until
}

// Returns how long it takes to begin its answer.
fn MockStation.hesitate(edit self) -> Duration {
  if @quirk is not :hesitant { return 0s }
  @say(0s, :prompt)
  @hesitation
}

fn MockStation.slew(edit self, target: Target, extra: Duration) {
  start = @hesitate()
  @say(start, :slewing)
  @position = target.position()
  @say(start + 40s + extra, :tracking)
  @say(start + 40s + extra, :prompt)
}

fn MockStation.expose(edit self, frame: Int, target: Target, extra: Duration) {
  expect @position == target.position()
  expect @time >= max(target.from, dusk)
  expect @time + target.shutter + 30s <= min(target.until, @dawn)
  expect not @frames.has(frame)
  expect not @is_cloudy()
  if not @record_file.is_empty() {
    latest = copy (@recorded().frames.last() else panic("the record has no frame"))
    expect Entry.expose(latest.exposure) == record.exposure_of(target, frame)
  }

  start = @hesitate() + @shutter_delay
  shutter = start + match @quirk {
    :early => target.shutter / 2
    :late => target.shutter + 320s
    else => target.shutter
  }

  @frames[frame] = (target.name, shutter)
  @started.push((target.name, @time))
  done = shutter + 30s + extra
  @shutter_closes = @time + shutter
  @readout_ends = @time + done
  @say(start, :exposing(frame))
  @say(shutter, :readout)
  @say(done, match @quirk {
    :lost => :complaint("LOST {frame}")
    :wrong_frame => :saved(-frame)
    else => :saved(frame)
  })

  @say(done, :prompt)
}

pub MockStation is Station {
  fn now(self) -> Moment { @time }

  fn type_command(edit self, command: Command) {
    if @quirk is :ignored {
      expect @time >= @in_doubt_until
      @output.clear()  // That was only idle talk.
    }

    aim = match command {
      :slew(target) | :expose(_, target) => target.name
    }

    expect not @canceled.has(aim)
    expect not @has_disk_failed and not @has_unread_news()
    expect @output.is_empty()  // The console is at its prompt.
    @typed_at.push(@time)
    @quirk = if @quirks.is_empty() { :normal } else { @quirks.remove(0) }
    @work = if command is :slew(_) { :moving } else { :exposing }
    extra = if @quirk is :slow { 3m } else { 0s }
    match (@quirk, command) {
      (:hung, _) => @say(1000h, :prompt)
      (:crashed, _) =>
        @output.push(Happening { at: @time + 1m, event: :console_lost("it crashed") })
      (:refused, _) => {
        @say(1s, :complaint("ERROR no"))
        @say(1s, :prompt)
      }
      (:ignored, _) => {
        @say(1s, :prompt)
        for (after, reply) in copy @idle_talk { @say(1s + after, reply) }
        @in_doubt_until = @time + 1s + 1m
      }
      (_, :slew(target)) => @slew(target, extra)
      (_, :expose(frame, target)) => @expose(frame, target, extra)
    }
  }

  fn is_quiet(self) -> Bool { not @has_unread_output() and not @is_mid_line() }

  fn press_interrupt(edit self) {
    expect @time < @shutter_closes and not @is_mid_line()

    // The driver can't know of a shutter that closes early, or allow for its terminal's lag.
    expect @quirk is :early or @time + 2s <= @shutter_closes + @lag
    name = copy (@started.last() else panic("nothing was exposed")).0

    // No news can take back a stop or a cancel.
    expect not @has_unread_news() or @has_stopped or @has_disk_failed or @canceled.has(name)
    @keys += 1
    @interrupted.push((name, @time))
    if @quirk is :deaf { return }
    @output.clear()
    @shutter_closes = @time
    @readout_ends = @time
    @say(0s, :prompt)
  }

  fn last_remark(self) -> Text? { none }

  fn next_events(edit self, until: Moment) -> Station.next_events {
    has_more_news = @hears_news_all_night or not @live_news.is_empty()
    if not has_more_news and not replace(edit @has_ended_news, true) { return :ok([:end_of_news]) }

    soonest = @output.first().map(happening => happening.at + @lag) else until
    next_news = @live_news.first()?.at else until
    @pass_time(
      min(min(soonest, until), min(next_news, min(@stop_at else until, @crash_at else until)))
    )
    var events = List<Event>()
    if @stop_at is some(moment) and moment <= @time {
      @stop_at = none
      @has_stopped = true
      events.push(:stop)
    }

    while @live_news.first() is some(next) and next.at <= @time {
      if next.news.value is :urgent(target) { @live_requests.push(target.name) }
      if next.news.value is :cancel(cancel) { @live_cancels.push(cancel.name) }
      events.push(:news(@live_news.remove(0).news.value))
    }

    while @output.first() is some(first) and first.at + @lag <= @time {
      event = @output.remove(0).event
      if event is :reply(:saved(frame)) and @frames.get(frame) is some((name, shutter)) {
        @saved.push(name)
        @kept_exposing += shutter
      }

      events.push(event)
    }

    if @crash_at is some(moment) and moment <= @time { events.push(:console_lost("it crashed")) }

    // Waiting for output that's there doesn't take long, but it takes some time.
    if events.is_empty() and @has_unread_output() { @time += 1ms }
    :ok(events)
  }

  fn looked_at(self) -> Moment { @time }

  fn add_to_record(edit self, at: Moment, entry: Entry) -> Station.add_to_record {
    expect not @record_file.is_empty() and not @has_disk_failed
    if not @disk_delays.is_empty() { @time += @disk_delays.remove(0) }
    @has_disk_failed = @disk_room == 0
    if @has_disk_failed { return :failed("the disk is full") }
    @disk_room = @disk_room.map(lines => lines - 1)
    @record_file.add(entry.line(at))
    :kept
  }

  fn log(edit self, line: Str) {
    expect @is_on_record(line)
    @lines.push(line)
    if line.cut_text("  canceled ").1 is some(name) { @canceled.push(name) }
    if not @stalls.is_empty() { @time += @stalls.remove(0) }
  }
}
