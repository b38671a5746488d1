// The signals that ask the driver to stop. They're queued, and don't end the program, because the
// console would go down with it.
import sockets
import unix

pub port StopSignals {
  next(wait: Duration) within forever -> received(unix.SignalKind) | quiet
}

pub const kinds: [unix.SignalKind; 4] = [:int, :term, :hup, :quit]

pub data Queued { queue: read sockets.SignalQueue }

pub Queued is StopSignals {
  fn next(self, wait: Duration) -> StopSignals.next {
    if @queue.next(wait) is some(kind) { :received(kind) } else { :quiet }
  }
}
