// Sets the two accounts side by side, finds where they disagree, and puts a price on that.
import ../share/dispute { Dispute, Kind, Lapse, ReportedBy, Ruling }
import ../share/span { Span, last_minute }
import ../share/terms { Money, Terms }
import ./compensation { Reckoning, is_past_grace, is_priced_right, reckon }
import ../share/timeline { count_before, covers, merged }

part merits
part pricing_proofs

// The times in one side's account.
pub data Report { outages: List<Span>, pauses: List<Span> }

pub data Comparison { terms: Terms, customer: Report, provider: Report }

// ## Finding the disputes

// They're in order of time.
pub fn Comparison.disputes(self) -> List<Dispute> {
  claim every dispute: Dispute { result.has(dispute) == @is_dispute(dispute) }
  claim result.all_distinct(it => it)
  claim every dispute in result { @is_real(dispute) }
  claim every minute: Int {
    if @is_disputed(minute) {
      any it in result { it.kind is :outage and it.span.has(minute) }
    }
  }

  claim every span in @customer.pauses + @provider.pauses {
    any it in result { it.kind is :pause and it.span == span }
  }

  (@outage_disputes() + @pause_disputes()).sorted_by(it => (it.span.start, it.span.end))
}

// A dispute is a whole stretch of downtime that only one side reports, or else a pause.
pub spec fn Comparison.is_dispute(self, dispute: Dispute) -> Bool {
  span = dispute.span
  match (dispute.kind, dispute.reported_by) {
    (:outage, :customer) => is_stretch_only_in(@customer.outages, @provider.outages, span)
    (:outage, :provider) => is_stretch_only_in(@provider.outages, @customer.outages, span)
    (:outage, :both) => false
    (:pause, :customer) => @customer.pauses.has(span) and not @provider.pauses.has(span)
    (:pause, :provider) => @provider.pauses.has(span) and not @customer.pauses.has(span)
    (:pause, :both) => @customer.pauses.has(span) and @provider.pauses.has(span)
  }
}

spec fn is_stretch_only_in(own: [Span], others: [Span], span: Span) -> Bool {
  (every minute in span.start..span.end { is_only_in(own, others, minute) })
    and not is_only_in(own, others, span.start - 1)
    and not is_only_in(own, others, span.end)
}

spec fn is_only_in(own: [Span], others: [Span], minute: Int) -> Bool {
  covers(own, minute) and not covers(others, minute)
}

spec fn Comparison.is_disputed(self, minute: Int) -> Bool {
  covers(@customer.outages, minute) != covers(@provider.outages, minute)
}

spec fn Comparison.is_real(self, dispute: Dispute) -> Bool {
  match dispute.kind {
    :outage => every minute in dispute.span.start..dispute.span.end { @is_disputed(minute) }
    :pause => @customer.pauses.has(dispute.span) or @provider.pauses.has(dispute.span)
  }
}

fn Comparison.outage_disputes(self) -> List<Dispute> {
  only_in(@customer.outages, @provider.outages, :customer)
    + only_in(@provider.outages, @customer.outages, :provider)
}

fn only_in(own: [Span], others: [Span], reported_by: ReportedBy) -> List<Dispute> {
  claim every dispute in result {
    dispute.kind is :outage and dispute.reported_by == reported_by
  }

  claim every span: Span {
    (any it in result { it.span == span }) == is_stretch_only_in(own, others, span)
  }

  claim result.all_distinct(it => it)
  claim every minute: Int {
    (any it in result { it.span.has(minute) })
      == (covers(own, minute) and not covers(others, minute))
  }

  stretches = merged(own).without(others).spans
  prove every span: Span {
    if is_stretch_only_in(own, others, span) { stretches.has(span) }
  } by {
    timeline.whole_run_is_a_span(stretches, span)
  }

  stretches.map(span => Dispute { kind: :outage, span, reported_by })
}

// Pauses aren't merged, since each has its own excuse. Only those with the very same times are one.
fn Comparison.pause_disputes(self) -> List<Dispute> {
  claim every dispute in result { dispute.kind is :pause and @is_dispute(dispute) }
  claim result.all_distinct(it => it)
  claim every span in @customer.pauses + @provider.pauses {
    any it in result { it.span == span }
  }

  var found = List<Dispute>()
  for span in @customer.pauses + @provider.pauses {
    reported_by = reporter(@customer.pauses.has(span), @provider.pauses.has(span))
    dispute = Dispute { kind: :pause, span, reported_by }
    if not found.has(dispute) { found.push(dispute) }
  }

  found
}

table reporter(by_customer: Bool, by_provider: Bool) -> ReportedBy {
  true  | true  => :both
  true  | false => :customer
  false | _     => :provider
}

// ## Pricing them

// What's owed if these rulings hold, and all the other disputes go the customer's way.
fn Comparison.under(self, rulings: [Ruling]) -> Reckoning {
  claim is_priced_right(result, @terms.hourly_rate)
  claim every minute: Int {
    covers(result.paid.spans, minute) == @is_paid(rulings, minute)
  }

  claim result.amount.units == @cents_owed(rulings)
  claim count_before(result.paid.spans, last_minute) == @minutes_paid(rulings, last_minute)

  down = merged(@customer.outages + @provider.outages).without(time_lost(rulings, :outage))
  owed = reckon(@terms, down.spans, time_lost(rulings, :pause))
  proof counts_agree(self, rulings, owed.paid.spans, last_minute)
  owed
}

fn time_lost(rulings: [Ruling], kind: Kind) -> List<Span> {
  claim every minute: Int { covers(result, minute) == is_lost(rulings, kind, minute) }

  var lost = List<Span>()
  for ruling in rulings {
    if ruling.dispute.kind == kind { lost.append(ruling.time_for(:provider)) }
  }

  lost
}

// An amount, and the paid minutes that it stands for.
pub data Worth { amount: Money, minutes: Int }

// What the customer loses by this dispute if they win all the others. No ruling on it can move the
// award by more minutes, whatever the other rulings are.
pub fn Comparison.worth(self, dispute: Dispute) -> Worth {
  claim result.amount.units == @cents_owed([]) - @cents_owed([whole_loss(dispute)])
  claim result.minutes == @minutes_hanging_on(dispute)

  (won, lost) = (@under([]), @under([dispute.lost()]))
  Worth { amount: won.amount - lost.amount, minutes: won.paid.length() - lost.paid.length() }
}

// Returns none if the ruling stands. The code and the rules both call this.
pub fn Comparison.lapse_of(self, ruling: Ruling) -> Lapse? {
  spec at_stake = @minutes_hanging_on(ruling.dispute)
  claim match result {
    none => @is_dispute(ruling.dispute) and at_stake <= ruling.minutes_at_stake
    some(:dispute_gone) => not @is_dispute(ruling.dispute)
    some(:more_at_stake(it)) => it == at_stake and at_stake > ruling.minutes_at_stake
  }

  if not @disputes().has(ruling.dispute) { return :dispute_gone }
  minutes = @worth(ruling.dispute).minutes
  if minutes > ruling.minutes_at_stake { :more_at_stake(minutes) } else { none }
}

// What the rulings come to. A dispute that has none yet is taken to go the customer's way, so until
// they're all made, this is the most that can be awarded. A ruling on what's no longer in dispute
// counts for nothing.
pub fn Comparison.award(self, rulings: [Ruling]) -> Reckoning {
  spec grace = @terms.grace_minutes
  claim is_priced_right(result, @terms.hourly_rate)
  claim result.amount.units == @cents_owed(@in_force(rulings))

  // Once both sides agree that an outage had outlasted its grace period, only a pause that the
  // officer allowed can keep a minute of it from being paid.
  claim every minute: Int {
    if is_past_grace(@customer.outages, grace, minute)
        and is_past_grace(@provider.outages, grace, minute) {
      covers(result.paid.spans, minute) or @is_allowed_pause(rulings, minute)
    }
  }

  // Nothing is paid for a time when neither side says that service was down.
  claim every minute: Int {
    if covers(result.paid.spans, minute) { @is_reported(minute) }
  }

  // A minute is paid exactly when the rulings leave it past its grace period, and unpaused.
  claim every minute: Int {
    covers(result.paid.spans, minute)
      == (not @is_allowed_pause(rulings, minute) and every earlier in minute - grace..=minute {
        @is_reported(earlier) and not @is_rejected_outage(rulings, earlier)
      })
  }

  disputes = @disputes()
  @under(rulings.filter(it => disputes.has(it.dispute)))
}

spec fn Comparison.is_allowed_pause(self, rulings: [Ruling], minute: Int) -> Bool {
  any it in rulings {
    it.dispute.kind is :pause
      and upholds(it, minute)
      and it.dispute.span.has(minute)
      and @is_dispute(it.dispute)
  }
}

spec fn Comparison.is_rejected_outage(self, rulings: [Ruling], minute: Int) -> Bool {
  any it in rulings {
    it.dispute.kind is :outage
      and not upholds(it, minute)
      and it.dispute.span.has(minute)
      and @is_dispute(it.dispute)
  }
}

// The award if every dispute that has no ruling yet goes against the customer.
pub fn Comparison.least_award(self, rulings: [Ruling]) -> Reckoning {
  claim result.amount.units == @cents_owed(@at_worst(rulings))

  disputes = @disputes()
  unruled = disputes.filter(dispute => not rulings.any(it => it.dispute == dispute))
  @under(rulings.filter(it => disputes.has(it.dispute)) + all_lost(unruled))
}

// The difference between the customer's winning every dispute and losing every one.
pub fn Comparison.at_stake(self) -> Money {
  claim result.units == @cents_owed([]) - @cents_owed(whole_losses(@disputes()))

  @under([]).amount - @under(all_lost(@disputes())).amount
}

fn all_lost(disputes: [Dispute]) -> List<Ruling> {
  claim identical(result[..], whole_losses(disputes))

  disputes.map(it => it.lost())
}
