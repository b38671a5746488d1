import ./samples { target }

test "commands are one line each" {
  m42 = target("M 42", shutter: 1.5s, ra: 83.82)
  expect Command.slew(m42).line() == "slew 83.82 0"
  expect Command.expose(7, m42).line() == "expose 7 1.5 M 42"
}

test parse_line {
  "SLEWING"                   => :slewing
  "TRACKING"                  => :tracking
  "EXPOSING 7"                => :exposing(7)
  "READOUT 7"                 => :readout
  "^CREADOUT"                 => :readout
  "EXPOSING 7 READOUT 7"      => :readout
  "SAVED 7 READOUT.fits"      => :saved(7)
  "SAVED"                     => none
  "NOT SAVED 7"               => none
  "ABORTED 7"                 => none
  "ERROR shutter stuck"       => :complaint("ERROR shutter stuck")
  "expose 7 60 SAVED 7 tcs> " => none
}

test "replies don't depend on how the output is cut" {
  output = "hello\r\ntcs> EXPOSING 1\r\nREADOUT 1\nSAVED 1 tcs> .fits\r\ntcs> ".bytes
  cut = each(0..=output.size)
  var listener = Listener.new()
  replies = listener.feed(output[..cut]) + listener.feed(output[cut..])
  expect replies == [:prompt, :exposing(1), :readout, :saved(1), :prompt]
  expect not listener.is_mid_line()
}

test "half an announcement is an unfinished line" {
  var listener = Listener.new()
  expect listener.feed("READ").is_empty() and listener.is_mid_line()
}

test "readout is heard after any noise" (noise: List<u8>) {
  var listener = Listener.new()
  _ = listener.feed(noise)
  expect listener.feed("\r\nREADOUT 1\r\n").last() == :readout
}

test "readout is heard among bytes that aren't text" {
  var listener = Listener.new()
  expect listener.feed(concat([[0xe2], "READOUT", [0xff], "\n"])) == [:readout]
}
