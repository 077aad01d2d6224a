// How the figures that people are shown hang together.
part of comparison

proof fn counts_agree(both: Comparison, lost: [Dispute], paid: [Span], limit: Int) {
  require limit <= last_minute
  require every minute: Int { covers(paid, minute) == both.is_paid(lost, minute) }
  claim count_before(paid, limit) == both.minutes_paid(lost, limit)

  if limit > 0 { counts_agree(both, lost, paid, limit - 1) }
}

proof fn losing_more_pays_fewer_minutes(
  both: Comparison,
  fewer: [Dispute],
  more: [Dispute],
  limit: Int,
) {
  require every it in fewer { more.has(it) }
  claim both.minutes_paid(more, limit) <= both.minutes_paid(fewer, limit)

  if limit > 0 { losing_more_pays_fewer_minutes(both, fewer, more, limit - 1) }
}

proof fn losing_more_never_pays_more(both: Comparison, fewer: [Dispute], more: [Dispute]) {
  require every it in fewer { more.has(it) }
  claim both.cents_owed(more) <= both.cents_owed(fewer)

  losing_more_pays_fewer_minutes(both, fewer, more, last_minute)
}

proof fn same_losses_pay_the_same(both: Comparison, one: [Dispute], other: [Dispute]) {
  require every it in one { other.has(it) }
  require every it in other { one.has(it) }
  claim both.cents_owed(one) == both.cents_owed(other)

  losing_more_never_pays_more(both, one, other)
  losing_more_never_pays_more(both, other, one)
}
