// Each dispute as it's put to the officer, with its worth and what each side said about it.
import ../share/dispute { Dispute, Lapse, Ruling, Side }
import ../share/terms { Money }
import ./case { Case }
import ./comparison { Worth }

pub data Question {
  dispute: Dispute,
  worth: Money,
  minutes_at_stake: Int,  // so that a ruling is stopped once if these change and the worth doesn't
  remarks: List<Remark>,
  remarks_left_out: Int,
  ruling: Ruling?,
  lapse: Lapse?,  // why the last ruling on these times no longer counts, until there's a new one
}

pub data Remark { side: Side, text: Text }

// Each side has its own limit, so that one can't crowd the other out.
const max_remarks_per_side = 3

pub fn all(case: Case) -> List<Question> {
  claim are_all_of(result, case)

  case.comparison().disputes().map(it => about(case, it))
}

// Each of the case's disputes is there once, with its own worth and ruling.
pub spec fn are_all_of(questions: [Question], case: Case) -> Bool {
  questions.all_distinct(it => it.dispute)
    and (every dispute: Dispute {
      (any it in questions { it.dispute == dispute }) == case.comparison().is_dispute(dispute)
    })
    and every it in questions { is_true_to(it, case) and is_brief(it) }
}

spec fn is_true_to(question: Question, case: Case) -> Bool {
  Worth { amount: question.worth, minutes: question.minutes_at_stake }
      == case.comparison().worth(question.dispute)
    and match question.ruling {
      some(ruling) => ruling.dispute == question.dispute and case.rulings.has(ruling)
      none => every it in case.rulings { it.dispute != question.dispute }
    }
}

// A note can bear on every dispute, so without a limit a case's page grows as their product.
spec fn is_brief(question: Question) -> Bool { question.remarks.size <= 6 }

pub fn about(case: Case, dispute: Dispute) -> Question {
  claim result.dispute == dispute and is_true_to(result, case) and is_brief(result)

  (by_customer, by_provider) =
    (remarks(case, :customer, dispute), remarks(case, :provider, dispute))
  shown = first_few(by_customer) + first_few(by_provider)
  worth = case.comparison().worth(dispute)
  ruling = copy case.rulings.first_where(it => it.dispute == dispute)
  Question {
    dispute,
    worth: worth.amount,
    minutes_at_stake: worth.minutes,
    remarks: shown,
    remarks_left_out: by_customer.size + by_provider.size - shown.size,
    ruling,
    lapse: if ruling is none { last_lapse(case, dispute) } else { none },
  }
}

// It's a new dispute if other sides now report it, but it looks like the old one to a reader.
fn last_lapse(case: Case, dispute: Dispute) -> Lapse? {
  for event in reverse case.history {
    :lapsed(ruling, why) = event.what else continue
    if ruling.dispute.kind == dispute.kind and ruling.dispute.span == dispute.span { return why }
  }

  none
}

fn first_few(said: [Remark]) -> List<Remark> { said[..min(said.size, max_remarks_per_side)] }

fn remarks(case: Case, side: Side, dispute: Dispute) -> List<Remark> {
  case.statement(side).entries
    .filter(entry => entry.kind == dispute.kind and not entry.note.is_blank())
    .filter(entry => if entry.kind is :pause {
      entry.span == dispute.span
    } else {
      entry.span.meets(dispute.span)
    })
    .map(entry => Remark { side, text: entry.note })
}
