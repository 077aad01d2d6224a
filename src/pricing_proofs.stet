// How the figures that people are shown hang together.
part of comparison

proof fn counts_agree(both: Comparison, rulings: [Ruling], paid: [Span], limit: Int) {
  require limit <= last_minute
  require every minute: Int { covers(paid, minute) == both.is_paid(rulings, minute) }
  claim count_before(paid, limit) == both.minutes_paid(rulings, limit)

  if limit > 0 { counts_agree(both, rulings, paid, limit - 1) }
}

// Each minute that the customer loses under `milder` is lost under `harsher` too.
spec fn loses_no_more(milder: [Ruling], harsher: [Ruling]) -> Bool {
  every it in milder {
    every minute: Int {
      if takes_from_customer(it, minute) { is_lost(harsher, it.dispute.kind, minute) }
    }
  }
}

proof fn losing_more_never_pays_more(both: Comparison, milder: [Ruling], harsher: [Ruling]) {
  require loses_no_more(milder, harsher)
  claim both.cents_owed(harsher) <= both.cents_owed(milder)
}

proof fn same_losses_pay_the_same(both: Comparison, one: [Ruling], other: [Ruling]) {
  require loses_no_more(one, other) and loses_no_more(other, one)
  claim both.cents_owed(one) == both.cents_owed(other)

  losing_more_never_pays_more(both, one, other)  // Neither pays more than the other,
  losing_more_never_pays_more(both, other, one)  // whichever way round they're taken.
}

proof fn unruled_is_lost_at_worst(both: Comparison, rulings: [Ruling], dispute: Dispute) {
  claim if both.disputes() returns all {
    not all.has(dispute)
      or (any it in rulings { it.dispute == dispute })
      or both.at_worst(rulings).has(whole_loss(dispute))
  }
}

// ## What mustn't happen to someone who relies on a figure

// No dispute is said to be worth less than nothing, or more than the whole case.
pub proof fn worth_is_within_the_stake(both: Comparison, dispute: Dispute) {
  require both.is_dispute(dispute)
  claim 0 <= both.worth(dispute).amount.units <= both.at_stake().units

  losing_more_never_pays_more(both, [], [whole_loss(dispute)])
  losing_more_never_pays_more(both, [whole_loss(dispute)], whole_losses(both.disputes()))
}

// However the remaining disputes are ruled, the award is in the range that was shown.
pub proof fn award_stays_in_the_range(both: Comparison, so_far: [Ruling], final: [Ruling]) {
  require every it in so_far { final.has(it) }
  require final.all_distinct(it => it.dispute)
  claim both.least_award(so_far).amount <= both.award(final).amount <= both.award(so_far).amount

  losing_more_never_pays_more(both, both.in_force(so_far), both.in_force(final))

  prove every it in both.in_force(final) {
    both.at_worst(so_far).has(it) or both.at_worst(so_far).has(whole_loss(it.dispute))
  } by {
    unruled_is_lost_at_worst(both, so_far, it.dispute)
  }

  losing_more_never_pays_more(both, both.in_force(final), both.at_worst(so_far))
}

pub proof fn range_closes_with_the_last_ruling(both: Comparison, rulings: [Ruling]) {
  require every dispute in both.disputes() {
    any it in rulings { it.dispute == dispute }
  }

  require rulings.all_distinct(it => it.dispute)
  claim both.least_award(rulings).amount == both.award(rulings).amount

  same_losses_pay_the_same(both, both.in_force(rulings), both.at_worst(rulings))
}

// Whatever the other rulings are, the one on `dispute` moves the award by no more than its worth.
// Each amount is rounded, which can add a cent.
pub proof fn no_ruling_outweighs_its_worth(
  both: Comparison,
  dispute: Dispute,
  was: [Ruling],
  now: [Ruling],
) {
  require every it in now { it.dispute == dispute or was.has(it) }
  claim both.award(was).amount.units - both.award(now).amount.units
    <= both.worth(dispute).amount.units + 1

  one_loss_costs_most_alone(both, dispute, both.in_force(was), both.in_force(now), last_minute)
}

proof fn one_loss_costs_most_alone(
  both: Comparison,
  dispute: Dispute,
  was: [Ruling],
  now: [Ruling],
  limit: Int,
) {
  require every it in now { it.dispute == dispute or was.has(it) }
  claim both.minutes_paid(was, limit) - both.minutes_paid(now, limit)
    <= both.minutes_paid([], limit) - both.minutes_paid([whole_loss(dispute)], limit)

  if limit > 0 {
    one_loss_costs_most_alone(both, dispute, was, now, limit - 1)
  }
}

// However a dispute is ruled, both ends of the range are between the customer's losing all of it
// and winning all of it.
pub proof fn part_is_between_the_wholes(both: Comparison, others: [Ruling], ruling: Ruling) {
  spec lost = others + [whole_loss(ruling.dispute)]
  spec ruled = others + [ruling]
  spec won = others + [whole_win(ruling.dispute)]
  claim both.cents_owed(both.in_force(lost))
    <= both.cents_owed(both.in_force(ruled))
    <= both.cents_owed(both.in_force(won))
  claim both.cents_owed(both.at_worst(lost))
    <= both.cents_owed(both.at_worst(ruled))
    <= both.cents_owed(both.at_worst(won))

  losing_more_never_pays_more(both, both.in_force(ruled), both.in_force(lost))
  losing_more_never_pays_more(both, both.in_force(won), both.in_force(ruled))
  losing_more_never_pays_more(both, both.at_worst(ruled), both.at_worst(lost))
  losing_more_never_pays_more(both, both.at_worst(won), both.at_worst(ruled))
}

// Whatever stretches a ruling has, it changes what's paid only inside its dispute, or for an
// outage, in the grace period that may follow it.
pub proof fn ruling_stays_in_its_dispute(
  both: Comparison,
  dispute: Dispute,
  was: [Ruling],
  now: [Ruling],
  minute: Int,
) {
  require every it in now { it.dispute == dispute or was.has(it) }
  require every it in was { it.dispute == dispute or now.has(it) }

  spec reach = if dispute.kind is :outage { both.terms.grace_minutes } else { 0 }
  claim dispute.span.start <= minute < dispute.span.end + reach
    or covers(both.award(was).paid.spans, minute) == covers(both.award(now).paid.spans, minute)
}

// Nothing in a ruling counts for money but its dispute, and what it upholds of that.
pub proof fn reason_counts_for_nothing(both: Comparison, was: [Ruling], now: [Ruling]) {
  require are_all_matched(was, now) and are_all_matched(now, was)
  claim both.cents_owed(both.in_force(was)) == both.cents_owed(both.in_force(now))
  claim both.cents_owed(both.at_worst(was)) == both.cents_owed(both.at_worst(now))

  same_losses_pay_the_same(both, both.in_force(was), both.in_force(now))
  same_losses_pay_the_same(both, both.at_worst(was), both.at_worst(now))
}

spec fn are_all_matched(rulings: [Ruling], others: [Ruling]) -> Bool {
  every one in rulings {
    any it in others {
      it.dispute == one.dispute and it.is_upheld == one.is_upheld and it.stretches == one.stretches
    }
  }
}

// A new rate alone never makes a ruling lapse.
pub proof fn rate_leaves_rulings_alone(was: Comparison, now: Comparison, ruling: Ruling) {
  require now.customer == was.customer and now.provider == was.provider
  require now.terms.grace_minutes == was.terms.grace_minutes
  claim (now.lapse_of(ruling) is none) == (was.lapse_of(ruling) is none)

  rate_leaves_minutes_alone(was, now, [], last_minute)
  rate_leaves_minutes_alone(was, now, [whole_loss(ruling.dispute)], last_minute)
}

proof fn rate_leaves_minutes_alone(
  was: Comparison,
  now: Comparison,
  rulings: [Ruling],
  limit: Int,
) {
  require now.customer == was.customer and now.provider == was.provider
  require now.terms.grace_minutes == was.terms.grace_minutes
  claim now.minutes_paid(rulings, limit) == was.minutes_paid(rulings, limit)

  if limit > 0 { rate_leaves_minutes_alone(was, now, rulings, limit - 1) }
}
