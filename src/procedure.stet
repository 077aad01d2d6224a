// How an officer keeps a case moving.
import calls { Edit, Seen }
import time
import server/backend { Tx, User }
import ../share/dispute { Side }
import ../share/record { Explanation, Happening, Particulars }
import ./access
import ./account
import ./case { Party }
import ./deadlines
import ./history
import ./local_time
import ./lockouts
import ./state { State }

export mutation amend(
  user: User,
  edit db: State,
  edit tx: Tx,
  id: Text,
  change: Edit<Particulars>,
) -> Particulars {
  var case = access.to_judge(db, user, id)
  amended = change.over(case.particulars)
  if amended == case.particulars { return amended }
  local_time.check_may_move(case.particulars.due, amended.due, case.time_zone, tx.now)
  case.particulars = amended
  history.record_with_lapses(edit db, edit tx, id, case, :amended(amended))
  amended
}

// Takes a late statement as it stands, so that a side can't stall a case by keeping silent,
// or by ignoring an invitation.
export mutation close(
  user: User,
  edit db: State,
  edit tx: Tx,
  id: Text,
  revision: Seen<Int>,
  side: Side,
) {
  var case = access.to_judge(db, user, id)
  revision.check_unchanged(case.revision())
  if case.statement(side).standing is not :draft {
    fail calls.invalid("That account is already in.")
  }

  deadline = deadlines.of(case, side, tx.now)
  if not deadline.is_late {
    fail calls.invalid("They have until the end of {deadline.in_words()}.")
  }

  is_locked_out = lockouts.find(db, tx.members, case, side) is not none
  case.statement(side).standing = :closed
  what: Happening = if is_locked_out { :closed_locked_out(side) } else { :closed(side) }
  history.record_with_lapses(edit db, edit tx, id, case, what)
}

export mutation reopen(
  user: User,
  edit db: State,
  edit tx: Tx,
  id: Text,
  revision: Seen<Int>,
  side: Side,
  why: Explanation,
  due: time.Date,
) {
  var case = access.to_judge(db, user, id)
  revision.check_unchanged(case.revision())
  if case.statement(side).standing is :draft { fail calls.invalid("That account is already open.") }

  local_time.check_gives_notice(due, case.time_zone, tx.now)
  if due < case.particulars.due and not case.has_both_statements() {
    fail calls.invalid("That would cut the other side's time short.", field: "due")
  }

  case.statement(side).standing = :draft
  case.particulars.due = due
  history.record(edit db, edit tx, id, case, :reopened(side, why, due))
}

export mutation take_over(user: User, edit db: State, edit tx: Tx, id: Text, revision: Seen<Int>) {
  var case = access.to_take_over(db, user, id)
  revision.check_unchanged(case.revision())
  case.officer = Party { id: user.id, name: account.name_of(db, user.id) }
  history.record(edit db, edit tx, id, case, :took_over)
}
