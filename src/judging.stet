// The officer's rulings and decision. A case's `revision` says which state of it they were shown.
import calls { Seen }
import server/backend { Tx, User }
import ../share/dispute { Dispute, Reason, Ruling }
import ../share/record { Decision, Explanation, Outcome }
import ../share/seen { WholeCase }
import ../share/span { Span }
import ../share/terms { Money }
import ./access
import ./case { Case }
import ./case_rules { are_on_different_disputes, is_whole_or_proper }
import ./comparison { Comparison }
import ./history
import ./questions { Question }
import ./state { State }
import ./stretches { Stretch }

// A new ruling on a dispute replaces the earlier one.
export mutation rule(
  user: User,
  edit db: State,
  edit tx: Tx,
  id: Text,
  seen: Seen<Question>,
  is_upheld: Bool,
  reason: Reason,
) {
  var case = access.to_judge(db, user, id)
  ruling = new_ruling(case, seen, is_upheld, reason)
  case.rulings = replacing(case.rulings, ruling)
  history.record(edit db, edit tx, id, case, :ruled(ruling))
}

pub data InPart { stretches: List<Stretch>, reason: Reason }

export mutation rule_in_part(
  user: User,
  edit db: State,
  edit tx: Tx,
  id: Text,
  seen: Seen<Question>,
  typed: InPart,
) {
  var case = access.to_judge(db, user, id)
  ruling = new_ruling_in_part(case, seen, typed)
  case.rulings = replacing(case.rulings, ruling)
  history.record(edit db, edit tx, id, case, :ruled(ruling))
}

// The ends of the range of the award, which meet if every dispute has a ruling.
pub data Outlook { least: Money, most: Money, is_fully_ruled: Bool }

// What `rule_in_part` would leave, with the other rulings as they stand.
export query try_in_part(
  user: User,
  db: State,
  id: Text,
  dispute: Dispute,
  typed: List<Stretch>,
) -> Outlook {
  case = access.to_judge(db, user, id)
  outlook(case.comparison(), rulings_if_saved(case, dispute, typed))
}

fn rulings_if_saved(case: Case, dispute: Dispute, typed: [Stretch]) -> List<Ruling> {
  check_is_open(case, dispute)
  parts = parts_of(case, dispute, typed)
  replacing(case.rulings, Ruling { dispute, is_upheld: true, reason: "", stretches: parts })
}

fn outlook(both: Comparison, rulings: [Ruling]) -> Outlook {
  Outlook {
    least: both.least_award(rulings).amount,
    most: both.award(rulings).amount,
    is_fully_ruled: both.disputes().all(dispute => rulings.any(it => it.dispute == dispute)),
  }
}

// Whenever a ruling in part can be saved, trying it first gives the range that saving leaves.
// Nothing calls this.
pub fn trial_is_true(case: Case, seen: Seen<Question>, typed: InPart) -> ProofOnly<Bool> {
  claim if succeeds { result }

  ruling = new_ruling_in_part(case, seen, typed)
  saved = replacing(case.rulings, ruling)
  tried = rulings_if_saved(case, seen.value.dispute, typed.stretches) catch _ {
    return proof_only(false)
  }

  both = case.comparison()
  (shown, least, most) = (outlook(both, tried), both.least_award(saved), both.award(saved))

  // The two lists differ only in the new ruling's reason and stake.
  prove every it in tried {
    it == Ruling { ..ruling, reason: "", minutes_at_stake: 0 } or saved.has(it)
  }

  proof comparison.reason_counts_for_nothing(both, saved, tried)
  proof_only(shown.least == least.amount and shown.most == most.amount)
}

// The proofs of `State.rules` need the claims on the next two functions, and on `replacing`.
fn new_ruling(case: Case, seen: Seen<Question>, is_upheld: Bool, reason: Reason) -> Ruling {
  claim if succeeds { may_be_added(case, result) }
  claim if succeeds {
    result.dispute == seen.value.dispute and result.is_upheld == is_upheld
  }

  dispute = seen.value.dispute
  check_is_open(case, dispute)
  question = questions.about(case, dispute)
  seen.check_unchanged(question)
  Ruling { dispute, is_upheld, reason, minutes_at_stake: question.minutes_at_stake }
}

fn new_ruling_in_part(case: Case, seen: Seen<Question>, typed: InPart) -> Ruling {
  claim if succeeds { may_be_added(case, result) }
  claim if succeeds { result.dispute == seen.value.dispute and result.is_upheld }
  claim if succeeds {
    parts_of(case, seen.value.dispute, typed.stretches) returns saved
      and identical(saved, result.stretches)
  }

  whole = new_ruling(case, seen, true, typed.reason)
  parts = parts_of(case, seen.value.dispute, typed.stretches)
  if typed.reason.is_blank() { fail calls.invalid("Give your reason.", field: "reason") }
  Ruling { ..whole, stretches: parts }
}

fn parts_of(case: Case, dispute: Dispute, typed: [Stretch]) -> List<Span> {
  stretches.saved_form(typed, dispute.span, case.clocks())
}

spec fn may_be_added(case: Case, ruling: Ruling) -> Bool {
  case.has_both_statements()
    and case.comparison().disputes().has(ruling.dispute)
    and ruling.minutes_at_stake == case.comparison().worth(ruling.dispute).minutes
    and case.comparison().lapse_of(ruling) is none
    and is_whole_or_proper(ruling)
}

fn check_is_open(case: Case, dispute: Dispute) {
  if not case.has_both_statements() {
    fail calls.invalid("You can rule once both accounts are in.")
  }

  if not case.comparison().disputes().has(dispute) {
    fail calls.invalid("The accounts have changed, and that's no longer in dispute.")
  }
}

fn replacing(rulings: [Ruling], latest: Ruling) -> List<Ruling> {
  claim every it in result {
    it == latest or (rulings.has(it) and it.dispute != latest.dispute)
  }

  claim result.has(latest)
    and every it in rulings { result.has(it) or it.dispute == latest.dispute }
  claim if are_on_different_disputes(rulings) { are_on_different_disputes(result) }

  rulings.filter(it => it.dispute != latest.dispute) + [latest]
}

// The caller doesn't give the amount, which comes from the rulings.
export mutation decide(
  user: User,
  edit db: State,
  edit tx: Tx,
  id: Text,
  revision: Seen<Int>,
  reasons: Explanation,
) {
  case = access.to_judge(db, user, id)
  revision.check_unchanged(case.revision())
  amount = case.final_award()
    else fail calls.invalid("An award needs both accounts, and a ruling on every dispute.")
  conclude(edit db, edit tx, id, case, :awarded(amount), reasons)
}

// Ends a case with no award, as when it's withdrawn or was opened by mistake. That can be done
// while a statement is still a draft.
export mutation dismiss(
  user: User,
  edit db: State,
  edit tx: Tx,
  id: Text,
  seen: Seen<WholeCase>,
  reasons: Explanation,
) {
  case = access.to_judge(db, user, id)
  seen.check_unchanged(case.whole())
  conclude(edit db, edit tx, id, case, :dismissed, reasons)
}

fn conclude(
  edit db: State,
  edit tx: Tx,
  id: Str,
  take case: Case,
  outcome: Outcome,
  reasons: Explanation,
) {
  case.decision = Decision { outcome, reasons, at: tx.now }
  history.record(edit db, edit tx, id, case, :decided(outcome))
}
