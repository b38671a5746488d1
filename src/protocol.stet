// The console's language, as the driver speaks and hears it. README.md describes it.
import ./night { Target }

pub const prompt = "tcs> "

pub type Command = slew(Target) | expose(frame: Int, target: Target)

pub fn Command.line(self) -> Text {
  // A control character would act as a key. The prover doesn't know how a float is printed.
  tested claim every byte in result.bytes { byte >= ' ' and byte != 0x7f }

  match self {
    :slew(target) => "slew {target.ra} {target.dec}"
    :expose(frame, target) => "expose {frame} {target.shutter.float_seconds()} {target.name}"
  }
}

// Something that the console has printed. Each exposure has its own frame number.
pub type Reply =
  | prompt
  | slewing
  | tracking
  | exposing(frame: Int)
  | readout
  | saved(frame: Int)
  | complaint(Text)

// Whether these replies announce readout, and have no prompt after that.
pub spec fn is_readout_open(heard: [Reply]) -> Bool {
  last = heard.last() else return false
  last is :readout or (last is not :prompt and is_readout_open(heard[..heard.size - 1]))
}

// README.md's rule: any line with READOUT in it, unless it's one of the other answers.
spec fn announces_readout(line: [u8]) -> Bool {
  words = line.word_list()
  first = words.first() else []
  has_frame = words.size >= 2 and parsed_int(words[1]) is not none
  is_answer = first == "SLEWING"
    or first == "TRACKING"
    or first == "ERROR"
    or first == "LOST"
    or (first == "SAVED" and has_frame)
    or (first == "EXPOSING" and has_frame and words.size == 2)
  line.contains("READOUT") and not is_answer
}

spec fn confirms(line: [u8], frame: Int) -> Bool {
  words = line.word_list()
  words.size >= 2 and words[0] == "SAVED" and parsed_int(words[1]) == frame
}

// What the console has printed since its last line ending or prompt.
pub spec fn unfinished_line(printed: [u8]) -> [u8] {
  claim result.size <= printed.size and result == printed[printed.size - result.size..]

  last = printed.last() else return []
  line = unfinished_line(printed[..printed.size - 1]) + [last]
  if last is '\r' | '\n' or line == "tcs> " { [] } else { line }
}

// Whether the console has printed a line that announces readout, and no prompt since.
pub spec fn shows_readout(printed: [u8]) -> Bool {
  last = printed.last() else return false
  earlier = printed[..printed.size - 1]
  if last is '\r' | '\n' and announces_readout(unfinished_line(earlier)) { return true }
  unfinished_line(earlier) + [last] != "tcs> " and shows_readout(earlier)
}

// A check on the definitions above, from the console's side. Once it has begun a line with READOUT,
// no bytes but a prompt can make it look both idle and at the end of a line.
pub proof fn only_a_prompt_ends_readout(printed: [u8], at: Int) {
  require appears_at(printed, "\nREADOUT", at)
  require every later in at..printed.size { not appears_at(printed, "tcs> ", later) }
  claim shows_readout(printed) or unfinished_line(printed).starts_with("READOUT")
  decreases printed.size

  earlier = printed[..printed.size - 1]
  if printed.size == at + 8 {
    prove unfinished_line(printed[..at + 1]) == []
  } else {
    only_a_prompt_ends_readout(earlier, at)
    prove not appears_at(printed, "tcs> ", printed.size - 5)
  }
}

// Whether the console has printed a whole line that confirms this frame.
pub spec fn shows_saved(printed: [u8], frame: Int) -> Bool {
  last = printed.last() else return false
  earlier = printed[..printed.size - 1]
  (last is '\r' | '\n' and confirms(unfinished_line(earlier), frame)) or shows_saved(earlier, frame)
}

// Returns none for a line that means nothing to the driver.
fn parse_line(line: [u8]) -> Reply? {
  claim if announces_readout(line) { result is some(:readout) }
  claim result is not some(:prompt)
  claim every frame: Int { (result == :saved(frame)) == confirms(line, frame) }

  match line.words().list() {
    ["SLEWING", ..] => return :slewing
    ["TRACKING", ..] => return :tracking
    ["EXPOSING", number] if number.to_int() is some(frame) => return :exposing(frame)
    ["SAVED", number, ..] if number.to_int() is some(frame) => return :saved(frame)
    ["ERROR" | "LOST", ..] => return :complaint(line.utf8_lossy())
    else => {}
  }

  // Missing this announcement could cost an image, so it counts even with colors or an echo around
  // it.
  if line.contains("READOUT") { :readout } else { none }
}

// Turns the console's output into replies, however the terminal has cut it into pieces.
pub type Listener {
  pub readonly last_line: Text = "",
  pub readonly last_remark: Text? = none,  // the last line that meant nothing
  unfinished: List<u8> = [],
  pub readonly printed: ProofOnly<List<u8>> = proof_only([]),
  pub readonly replies: ProofOnly<List<Reply>> = proof_only([]),
}
  claim @unfinished == unfinished_line(@printed)

  // No announcement is missed, and no prompt is made up to end one.
  claim if shows_readout(@printed) { is_readout_open(@replies) }

  // No confirmation is missed or made up.
  claim every frame: Int { @replies.has(:saved(frame)) == shows_saved(@printed, frame) }

pub fn Listener.new() -> Listener { Listener {} }

pub fn Listener.feed(edit self, bytes: [u8]) -> List<Reply> {
  claim @printed == old @printed + bytes and @replies == old @replies + result

  var replies = List<Reply>()
  for byte in bytes {
    if @feed_byte(byte) is some(reply) { replies.push(reply) }
  }

  replies
}

fn Listener.feed_byte(edit self, byte: u8) -> Reply? {
  claim @printed == old @printed + [byte]
  claim if result is some(reply) {
    @replies == old @replies + [reply]
  } else {
    @replies == old @replies
  }

  @printed = proof_only(@printed + [byte])
  var reply: Reply? = none
  if byte is '\r' | '\n' {
    if not @unfinished.is_empty() { @last_line = @unfinished.utf8_lossy() }
    reply = parse_line(@unfinished)
    if reply is none and not @unfinished.trim().is_empty() { @last_remark = @last_line }
    @unfinished.clear()
  } else {
    @unfinished.push(byte)
    if @unfinished == prompt.bytes {
      reply = :prompt
      @unfinished.clear()
    }
  }

  if reply is some(heard) { @replies = proof_only(@replies + [heard]) }
  reply
}

pub fn Listener.forget_remark(edit self) { @last_remark = none }

// Whether the console is partway through a line, which may turn out to announce readout.
pub fn Listener.is_mid_line(self) -> Bool {
  claim result == not unfinished_line(@printed).is_empty()

  not @unfinished.is_empty()
}
