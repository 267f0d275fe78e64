// The line under the page titles.

// What came of a key that changed nothing in the assessment.
pub type Reply = refused(reason: Text) | report_written(file: Text) | report_failed(reason: Text)

pub data StatusLine {
  // What the last change took away, if it was a deletion, a blanking, = or an undo. It lasts until
  // the next change.
  notice: Text? = none,
  // This lasts until the next key or paste, and hides the notice meanwhile.
  reply: Reply? = none,
}

pub type Message = notice(Text) | success(Text) | failure(Text)

// Returns what the line says now.
pub fn StatusLine.message(self) -> Message? {
  match @reply {
    some(:refused(reason)) => :failure("Refused. {reason}")
    some(:report_written(file)) => :success("The report was written to {file}")
    some(:report_failed(reason)) => :failure("The report wasn't written: {reason}.")
    none => :notice(try @notice)
  }
}
