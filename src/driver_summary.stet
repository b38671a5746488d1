// How a night turned out.
part of driver

pub type Ending = finished | stopped | console_failed(reason: Text)

// `results` has each target with its confirmed exposures.
pub data Summary {
  ending: Ending,
  results: List<(Target, Int)>,
  canceled: Set<Text>,
  ledger: Ledger,
  discarded: Duration,
  record_failure: Text?,
}

// The summary of a night that stops before it has begun, because its record can't be written.
pub fn Summary.unbegun(tonight: Night, past: Record, record_failure: Text) -> Summary {
  roster = Roster.after(tonight, past)
  Summary {
    ending: :stopped,
    results: roster.results(Session.new(past)),
    canceled: roster.canceled,
    ledger: Ledger.new(tonight.dusk),
    discarded: 0s,
    record_failure,
  }
}

pub fn Summary.text(self) -> Text { report.summary(@results, @canceled, @ledger, @discarded) }
