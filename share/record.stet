// The parts of a case that are saved just as the page shows them. A side's account of the outage is
// called a statement in the code, to tell it from the account that someone signs in with.
import time
import ./dispute { Kind, Lapse, Reason, Ruling, Side }
import ./span { Span }
import ./terms { Money, Terms }

// A form shows the message that follows each `where`.
pub type Subject = Text
  where not it.is_blank() and it.char_count() <= 120, "Sum it up in up to 120 characters."

pub type PhoneLine = Text
  where not it.is_blank() and it.char_count() <= 40, "Enter a number of up to 40 characters."

pub type Explanation = Text
  where not it.is_blank() and it.char_count() <= 5_000, "Explain, in up to 5,000 characters."

// A side gets at least this many days after today to hand in its statement.
pub const days_of_notice = 7

// What the officer fills in. `due` is the last day for the sides to hand in their statements.
pub data Particulars { subject: Subject, line: PhoneLine, terms: Terms, due: time.Date }

pub data Entry { key id: Text, kind: Kind, span: Span, note: Reason }

// A statement is `closed` if the officer has taken it as it stood, because it was late.
pub type Standing = draft | submitted | closed

pub type Outcome = awarded(Money) | dismissed

pub data Decision { outcome: Outcome, reasons: Explanation, at: Moment }

// An agent is `withdrawn` if they leave because their invitation is.
pub type AgentChange = added | removed | withdrawn

pub type Happening =
  | opened(Particulars)
  | amended(Particulars)
  | submitted(Side)
  | closed(Side)
  | reopened(side: Side, why: Explanation, due: time.Date)
  | ruled(Ruling)
  | took_over
  | decided(Outcome)
  | lapsed(ruling: Ruling, why: Lapse)
  | closed_locked_out(Side)  // It was closed while nobody on that side could sign in.
  | agent_changed(how: AgentChange, name: Text)
  | gave_time(until: time.Date)  // to a provider that had nobody to answer before its new agent

// The case's due date just after this, if it gives one.
pub fn Happening.due(self) -> time.Date? {
  match self {
    :opened(particulars) | :amended(particulars) => particulars.due
    :reopened(_, _, due) => due
    else => none
  }
}

// `by` is the person's name, and is empty for a lapse.
pub data Event { at: Moment, by: Text, what: Happening }

// Where someone sits in a case. An observer is an officer whose case it isn't. An officer who has
// been the provider's agent since it was opened is recused, and can only read it.
pub type Seat = side(Side) | officer | observer | recused

pub type Stage = collecting | ruling | decided | dismissed
