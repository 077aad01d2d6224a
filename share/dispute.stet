// The two sides of a case, and what the officer has to settle between them.
import ./span { Span }
import ./timeline { covers, merged }

pub table Side | title: Str {
  customer     | "Customer"
  provider     | "Provider"
}

pub table Kind | title: Str {
  outage       | "Outage"
  pause        | "Pause"
}

pub type ReportedBy = customer | provider | both

// Downtime that only one side reports, or else a pause, whoever reports it.
pub data Dispute { kind: Kind, span: Span, reported_by: ReportedBy }

pub type Reason = Text where it.char_count() <= 1_000, "Keep it to 1,000 characters."

pub const max_stretches = 10

// To uphold an outage is to find that service was down, and to uphold a pause is to allow it.
pub data Ruling {
  dispute: Dispute,
  is_upheld: Bool,
  reason: Reason,

  // The paid minutes that the dispute's worth stood for when this was made.
  minutes_at_stake: Int = 0,

  // If it's upheld in part, these are the only stretches in which it is. Otherwise there are none.
  stretches: List<Span> = [],
}

pub fn Ruling.is_in_part(self) -> Bool { not @stretches.is_empty() }

// The time that goes this side's way, whichever side reported it.
pub fn Ruling.time_for(self, side: Side) -> List<Span> {
  spec gains_if_upheld = (side is :customer) == (@dispute.kind is :outage)
  claim every minute: Int {
    covers(result, minute)
      == (@dispute.span.has(minute)
        and gains_if_upheld
          == (@is_upheld and (@stretches.is_empty() or covers(@stretches, minute))))
  }

  whole = merged([@dispute.span])
  rejected = if not @is_upheld {
    whole
  } else if @is_in_part() {
    whole.without(@stretches)
  } else {
    merged([])
  }

  if (side is :customer) != (@dispute.kind is :outage) { return rejected.spans }
  whole.without(rejected.spans).spans
}

// A ruling that gives all of it to the provider.
pub fn Dispute.lost(self) -> Ruling {
  Ruling { dispute: self, is_upheld: @kind is :pause, reason: "" }
}

// Why a ruling no longer counts. `minutes` is how many paid minutes had come to be at stake.
pub type Lapse = dispute_gone | more_at_stake(minutes: Int)
