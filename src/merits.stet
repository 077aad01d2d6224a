// What a customer is owed, said minute by minute as NOTES.md has it. None of this is ever run. The
// claims about every figure are stated with it, so it mustn't call the code that prices a case.
part of comparison

// Whatever no ruling takes from the customer goes their way.
pub spec fn Comparison.is_paid(self, rulings: [Ruling], minute: Int) -> Bool {
  not is_lost(rulings, :pause, minute) and every earlier in minute - @terms.grace_minutes..=minute {
    @is_reported(earlier) and not is_lost(rulings, :outage, earlier)
  }
}

spec fn Comparison.is_reported(self, minute: Int) -> Bool {
  covers(@customer.outages, minute) or covers(@provider.outages, minute)
}

spec fn is_lost(rulings: [Ruling], kind: Kind, minute: Int) -> Bool {
  any it in rulings { it.dispute.kind == kind and takes_from_customer(it, minute) }
}

spec fn takes_from_customer(ruling: Ruling, minute: Int) -> Bool {
  ruling.dispute.span.has(minute) and match ruling.dispute.kind {
    :outage => not upholds(ruling, minute)
    :pause => upholds(ruling, minute)
  }
}

// This is for a minute of its dispute.
spec fn upholds(ruling: Ruling, minute: Int) -> Bool {
  ruling.is_upheld and (ruling.stretches.is_empty() or covers(ruling.stretches, minute))
}

spec fn Comparison.minutes_paid(self, rulings: [Ruling], limit: Int) -> Int {
  claim 0 <= result <= max(limit, 0)

  if limit <= 0 { return 0 }
  @minutes_paid(rulings, limit - 1) + (if @is_paid(rulings, limit - 1) { 1 } else { 0 })
}

// It's rounded once, and half a cent goes to the customer.
pub spec fn Comparison.cents_owed(self, rulings: [Ruling]) -> Int {
  (@terms.hourly_rate.units * @minutes_paid(rulings, last_minute) + 30) / 60
}

// The paid minutes that a dispute's worth stands for.
pub spec fn Comparison.minutes_hanging_on(self, dispute: Dispute) -> Int {
  @minutes_paid([], last_minute) - @minutes_paid([whole_loss(dispute)], last_minute)
}

// The rulings that are on present disputes.
pub spec fn Comparison.in_force(self, rulings: [Ruling]) -> [Ruling] {
  rulings.filter(it => @is_dispute(it.dispute))
}

// Those, and the loss of each dispute that has no ruling.
pub spec fn Comparison.at_worst(self, rulings: [Ruling]) -> [Ruling] {
  @in_force(rulings)
    + whole_losses(@disputes().filter(dispute => every it in rulings { it.dispute != dispute }))
}

spec fn whole_losses(disputes: [Dispute]) -> [Ruling] { disputes.map(it => whole_loss(it)) }

spec fn whole_loss(dispute: Dispute) -> Ruling {
  Ruling { dispute, is_upheld: dispute.kind is :pause, reason: "" }
}

spec fn whole_win(dispute: Dispute) -> Ruling {
  Ruling { dispute, is_upheld: dispute.kind is :outage, reason: "" }
}
