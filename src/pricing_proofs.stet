// How the figures that people are shown hang together.
part of comparison

proof fn counts_agree(both: Comparison, lost: [Dispute], paid: [Span], limit: Int) {
  require limit <= last_minute
  require every minute: Int { covers(paid, minute) == both.is_paid(lost, minute) }
  claim count_before(paid, limit) == both.minutes_paid(lost, limit)

  if limit > 0 { counts_agree(both, lost, paid, limit - 1) }
}

proof fn losing_more_pays_fewer_minutes(
  both: Comparison,
  fewer: [Dispute],
  more: [Dispute],
  limit: Int,
) {
  require every it in fewer { more.has(it) }
  claim both.minutes_paid(more, limit) <= both.minutes_paid(fewer, limit)

  if limit > 0 { losing_more_pays_fewer_minutes(both, fewer, more, limit - 1) }
}

proof fn losing_more_never_pays_more(both: Comparison, fewer: [Dispute], more: [Dispute]) {
  require every it in fewer { more.has(it) }
  claim both.cents_owed(more) <= both.cents_owed(fewer)

  losing_more_pays_fewer_minutes(both, fewer, more, last_minute)
}

proof fn same_losses_pay_the_same(both: Comparison, one: [Dispute], other: [Dispute]) {
  require every it in one { other.has(it) }
  require every it in other { one.has(it) }
  claim both.cents_owed(one) == both.cents_owed(other)

  losing_more_never_pays_more(both, one, other)
  losing_more_never_pays_more(both, other, one)
}

// ## What mustn't happen to someone who relies on a figure

// No dispute is said to be worth less than nothing, or more than the whole case.
pub proof fn worth_is_within_the_stake(both: Comparison, dispute: Dispute) {
  require both.is_dispute(dispute)
  claim 0 <= both.worth(dispute).amount.units <= both.at_stake().units

  losing_more_never_pays_more(both, [], [dispute])
  losing_more_never_pays_more(both, [dispute], both.disputes())
}

// However the remaining disputes are ruled, the award is in the range that was shown.
pub proof fn award_stays_in_the_range(both: Comparison, so_far: [Ruling], final: [Ruling]) {
  require every it in so_far { final.has(it) }
  require final.all_distinct(it => it.dispute)
  claim both.least_award(so_far).amount <= both.award(final).amount <= both.award(so_far).amount

  losing_more_never_pays_more(both, both.lost_by(so_far), both.lost_by(final))
  prove every one in final {
    every other in final { one.dispute != other.dispute or one == other }
  }

  prove every it in final {
    if is_against_customer(it) and both.is_dispute(it.dispute) {
      both.not_won_by(so_far).has(it.dispute)
    }
  }

  losing_more_never_pays_more(both, both.lost_by(final), both.not_won_by(so_far))
}

pub proof fn range_closes_with_the_last_ruling(both: Comparison, rulings: [Ruling]) {
  require every dispute in both.disputes() {
    any it in rulings { it.dispute == dispute }
  }

  require rulings.all_distinct(it => it.dispute)
  claim both.least_award(rulings).amount == both.award(rulings).amount

  same_losses_pay_the_same(both, both.lost_by(rulings), both.not_won_by(rulings))
}

// Whatever the other rulings are, the one on `dispute` moves the award by no more than its worth.
// Each amount is rounded, which can add a cent.
pub proof fn no_ruling_outweighs_its_worth(
  both: Comparison,
  dispute: Dispute,
  was: [Ruling],
  now: [Ruling],
) {
  require every it in now { it.dispute == dispute or was.has(it) }
  claim both.award(was).amount.units - both.award(now).amount.units
    <= both.worth(dispute).amount.units + 1

  one_loss_costs_most_alone(both, dispute, both.lost_by(was), both.lost_by(now), last_minute)
}

proof fn one_loss_costs_most_alone(
  both: Comparison,
  dispute: Dispute,
  was: [Dispute],
  now: [Dispute],
  limit: Int,
) {
  require every it in now { it == dispute or was.has(it) }
  claim both.minutes_paid(was, limit) - both.minutes_paid(now, limit)
    <= both.minutes_paid([], limit) - both.minutes_paid([dispute], limit)

  if limit > 0 {
    one_loss_costs_most_alone(both, dispute, was, now, limit - 1)
  }
}

// A new rate alone never makes a ruling lapse.
pub proof fn rate_leaves_rulings_alone(was: Comparison, now: Comparison, ruling: Ruling) {
  require now.customer == was.customer and now.provider == was.provider
  require now.terms.grace_minutes == was.terms.grace_minutes
  claim (now.lapse_of(ruling) is none) == (was.lapse_of(ruling) is none)

  rate_leaves_minutes_alone(was, now, [], last_minute)
  rate_leaves_minutes_alone(was, now, [ruling.dispute], last_minute)
}

proof fn rate_leaves_minutes_alone(was: Comparison, now: Comparison, lost: [Dispute], limit: Int) {
  require now.customer == was.customer and now.provider == was.provider
  require now.terms.grace_minutes == was.terms.grace_minutes
  claim now.minutes_paid(lost, limit) == was.minutes_paid(lost, limit)

  if limit > 0 { rate_leaves_minutes_alone(was, now, lost, limit - 1) }
}
