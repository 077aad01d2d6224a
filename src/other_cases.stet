// The other cases about a case's phone number. They're apart from its file, since each reader is
// told only of those that they may see.
import server/backend { User }
import ../share/record { Stage }
import ../share/span { Span, last_minute }
import ../share/terms { Money }
import ../share/timeline { count_before, covers }
import ./access { Seated }
import ./case { Case, is_entered }
import ./state { State }

pub data OtherCase {
  key id: Text,
  subject: Text,
  stage: Stage,
  award: Money?,
  minutes_paid: Int,  // by its award, of those that an account in this case reports as an outage
}

// The last one opened comes first.
export query list(user: User, db: State, id: Text) -> List<OtherCase> {
  claim if succeeds {
    access.find(db, user, id) is some(asked) and every it in result {
      access.find(db, user, it.id) is some(other) and is_true_to(it, asked.case, other.case)
    }
  }

  claim if succeeds {
    access.find(db, user, id) is some(asked) and every other_id: Text {
      (any it in result { it.id == other_id }) == access.is_other_on_line(db, user, asked, other_id)
    }
  }

  this = access.to_read(db, user, id)
  others = access.others_on_line(db, user, this)
  others.sorted_by(it => it.case.time_of_opening()).reversed().map(other => row(this.case, other))
}

spec fn is_true_to(sent: OtherCase, this: Case, other: Case) -> Bool {
  sent.subject == other.particulars.subject
    and sent.stage == other.stage()
    and sent.minutes_paid == count_shared(this, other, last_minute)
    and match other.decision?.outcome {
      some(:awarded(amount)) => sent.award == amount
      else => sent.award is none
    }
}

fn row(this: Case, other: Seated) -> OtherCase {
  claim result.id == other.id and is_true_to(result, this, other.case)

  OtherCase {
    id: other.id,
    subject: other.case.particulars.subject,
    stage: other.case.stage(),
    award: other.case.amount_awarded(),
    minutes_paid: already_paid(this, other.case),
  }
}

fn already_paid(this: Case, other: Case) -> Int {
  claim result == count_shared(this, other, last_minute)

  // Nobody is told that an award paid for more time than its amount stands for.
  spec both = other.comparison()
  claim 0 <= result
    and (both.terms.hourly_rate.units * result + 30) / 60
      <= both.cents_owed(both.in_force(other.rulings))

  if other.amount_awarded() is none { return 0 }
  (paid, here) = (other.comparison().award(other.rulings).paid, this.comparison())
  unreported = paid.without(here.customer.outages + here.provider.outages)
  proof counts_agree(this, other, paid.spans, unreported.spans, last_minute)
  paid.length() - unreported.length()
}

// The other case's award paid for this minute, and an account here reports it as an outage.
spec fn is_shared(this: Case, other: Case, minute: Int) -> Bool {
  both = other.comparison()
  other.decision?.outcome is some(:awarded(_))
    and both.is_paid(both.in_force(other.rulings), minute)
    and (is_entered(this.by_customer.entries, :outage, minute)
      or is_entered(this.by_provider.entries, :outage, minute))
}

spec fn count_shared(this: Case, other: Case, limit: Int) -> Int {
  claim if other.decision?.outcome is not some(:awarded(_)) { result == 0 }

  if limit <= 0 { return 0 }
  count_shared(this, other, limit - 1) + (if is_shared(this, other, limit - 1) { 1 } else { 0 })
}

proof fn counts_agree(this: Case, other: Case, paid: [Span], unreported: [Span], limit: Int) {
  require every minute: Int {
    if covers(unreported, minute) { covers(paid, minute) }
  }

  require every minute: Int {
    is_shared(this, other, minute) == (covers(paid, minute) and not covers(unreported, minute))
  }

  claim count_shared(this, other, limit)
    == count_before(paid, limit) - count_before(unreported, limit)

  if limit > 0 { counts_agree(this, other, paid, unreported, limit - 1) }
}
