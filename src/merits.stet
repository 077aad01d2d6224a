// What a customer is owed, said minute by minute as NOTES.md has it. None of this is ever run. The
// claims about every figure are stated with it, so it mustn't call the code that prices a case.
part of comparison

// `lost` has the disputes that go against the customer.
pub spec fn Comparison.is_paid(self, lost: [Dispute], minute: Int) -> Bool {
  not is_among(lost, :pause, minute) and every earlier in minute - @terms.grace_minutes..=minute {
    @is_reported(earlier) and not is_among(lost, :outage, earlier)
  }
}

spec fn Comparison.is_reported(self, minute: Int) -> Bool {
  covers(@customer.outages, minute) or covers(@provider.outages, minute)
}

spec fn is_among(disputes: [Dispute], kind: Kind, minute: Int) -> Bool {
  any it in disputes { it.kind == kind and it.span.has(minute) }
}

spec fn Comparison.minutes_paid(self, lost: [Dispute], limit: Int) -> Int {
  claim 0 <= result <= max(limit, 0)

  if limit <= 0 { return 0 }
  @minutes_paid(lost, limit - 1) + (if @is_paid(lost, limit - 1) { 1 } else { 0 })
}

// It's rounded once, and half a cent goes to the customer.
pub spec fn Comparison.cents_owed(self, lost: [Dispute]) -> Int {
  (@terms.hourly_rate.units * @minutes_paid(lost, last_minute) + 30) / 60
}

// The paid minutes that a dispute's worth stands for.
pub spec fn Comparison.minutes_hanging_on(self, dispute: Dispute) -> Int {
  @minutes_paid([], last_minute) - @minutes_paid([dispute], last_minute)
}

// The present disputes that have been ruled against the customer.
pub spec fn Comparison.lost_by(self, rulings: [Ruling]) -> [Dispute] {
  rulings.filter(it => is_against_customer(it) and @is_dispute(it.dispute)).map(it => it.dispute)
}

// The present disputes that haven't been ruled for the customer.
pub spec fn Comparison.not_won_by(self, rulings: [Ruling]) -> [Dispute] {
  @disputes()
    .filter(dispute => every it in rulings { it.dispute != dispute or is_against_customer(it) })
}

spec fn is_against_customer(ruling: Ruling) -> Bool {
  match ruling.dispute.kind {
    :outage => not ruling.is_upheld
    :pause => ruling.is_upheld
  }
}
