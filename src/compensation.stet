// What's owed for a given list of outages and pauses.
import ../share/span { Minute, Span, last_minute }
import ../share/terms { GraceMinutes, HourlyRate, Money, Terms }
import ../share/timeline { Timeline, count_before, covers }

// `down` is made up of `grace`, `paused` and `paid`.
pub data Reckoning {
  down: Timeline,
  grace: Timeline,
  paused: Timeline,
  paid: Timeline,
  amount: Money,
}

// Service was down in this minute, and for the whole of the grace period before it.
pub spec fn is_past_grace(outages: [Span], grace: Int, minute: Int) -> Bool {
  every earlier in minute - grace..=minute { covers(outages, earlier) }
}

// Each paid minute counts once, however many outages it's in.
pub spec fn is_priced_right(found: Reckoning, rate: HourlyRate) -> Bool {
  is_nearest_cent(found.amount, rate, count_before(found.paid.spans, last_minute))
}

pub fn reckon(terms: Terms, outages: [Span], pauses: [Span]) -> Reckoning {
  claim every minute: Int {
    covers(result.paid.spans, minute)
      == (is_past_grace(outages, terms.grace_minutes, minute) and not covers(pauses, minute))
  }

  claim is_priced_right(result, terms.hourly_rate)

  down = timeline.merged(outages)
  earning = past_grace(down, terms.grace_minutes)
  paid = earning.without(pauses)
  Reckoning {
    grace: down.without(earning.spans),
    paused: earning.without(paid.spans),
    amount: price(terms.hourly_rate, paid.length()),
    down,
    paid,
  }
}

fn past_grace(down: Timeline, grace: GraceMinutes) -> Timeline {
  claim every minute: Int {
    covers(result.spans, minute) == is_past_grace(down.spans, grace, minute)
  }

  // Service was up in the minute before each span, so no grace period reaches across two.
  prove every span in down.spans { not covers(down.spans, span.start - 1) }
  down.without_openings(grace)
}

// Half a cent goes to the customer.
spec fn is_nearest_cent(amount: Money, rate: HourlyRate, minutes: Int) -> Bool {
  -30 < amount.units * 60 - rate.units * minutes <= 30
}

fn price(rate: HourlyRate, minutes: Minute) -> Money {
  claim is_nearest_cent(result, rate, minutes)

  Money.units((rate.units * minutes + 30) / 60)
}
