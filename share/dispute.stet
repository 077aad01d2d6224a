// The two sides of a case, and what the officer has to settle between them.
import ./span { Span }

pub table Side | title: Str {
  customer     | "Customer"
  provider     | "Provider"
}

pub table Kind | title: Str {
  outage       | "Outage"
  pause        | "Pause"
}

pub type ReportedBy = customer | provider | both

// Downtime that only one side reports, or else a pause, whoever reports it.
pub data Dispute { kind: Kind, span: Span, reported_by: ReportedBy }

pub type Reason = Text where it.char_count() <= 1_000, "Keep it to 1,000 characters."

// To uphold an outage is to find that service was down, and to uphold a pause is to allow it.
pub data Ruling {
  dispute: Dispute,
  is_upheld: Bool,
  reason: Reason,

  // The paid minutes that the dispute's worth stood for when this was made.
  minutes_at_stake: Int = 0,
}

pub fn Ruling.favors_customer(self) -> Bool { @is_upheld == (@dispute.kind is :outage) }

// Why a ruling no longer counts. `minutes` is how many paid minutes had come to be at stake.
pub type Lapse = dispute_gone | more_at_stake(minutes: Int)
