// The console's language, as the driver speaks and hears it. README.md describes it.
import ./night { Target }

pub const prompt = "tcs> "

pub type Command = slew(Target) | expose(frame: Int, target: Target)

pub fn Command.line(self) -> Text {
  match self {
    :slew(target) => "slew {target.ra} {target.dec}"
    :expose(frame, target) => "expose {frame} {target.shutter.float_seconds()} {target.name}"
  }
}

// Something that the console has printed. Each exposure has its own frame number.
pub type Reply =
  | prompt
  | slewing
  | tracking
  | exposing(frame: Int)
  | readout
  | saved(frame: Int)
  | complaint(Text)

// Returns none for a line that means nothing to the driver.
fn parse_line(line: Str) -> Reply? {
  match line.words().list() {
    ["SLEWING", ..] => return :slewing
    ["TRACKING", ..] => return :tracking
    ["EXPOSING", number] if number.to_int() is some(frame) => return :exposing(frame)
    ["SAVED", number, ..] if number.to_int() is some(frame) => return :saved(frame)
    ["ERROR" | "LOST", ..] => return :complaint(line)
    else => {}
  }

  // Missing this announcement could cost an image, so it counts even with colors or an echo around
  // it.
  if line.contains("READOUT") { :readout } else { none }
}

// Turns the console's output into replies, however the terminal has cut it into pieces.
pub type Listener { pub readonly last_line: Text = "", unfinished: List<u8> = [] }

pub fn Listener.new() -> Listener { Listener {} }

pub fn Listener.feed(edit self, bytes: [u8]) -> List<Reply> {
  var replies = List<Reply>()
  for byte in bytes {
    if byte is '\r' | '\n' {
      if @unfinished.is_empty() { continue }
      @last_line = @unfinished.utf8_lossy()
      if parse_line(@last_line) is some(reply) { replies.push(reply) }
      @unfinished.clear()
      continue
    }

    @unfinished.push(byte)
    if @unfinished == prompt.bytes {
      replies.push(:prompt)
      @unfinished.clear()
    }
  }

  replies
}

// Whether the console is partway through a line, which may turn out to announce readout.
pub fn Listener.is_mid_line(self) -> Bool { not @unfinished.is_empty() }
