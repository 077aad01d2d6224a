// Writes what the user has just done in a case's history, and tells the people whom that concerns.
import server/saved_state { Tx }
import ../share/record { Event, Happening }
import ./case { Case }
import ./case_mail
import ./state { State }

// Saves the case too.
pub fn record(edit db: State, edit tx: Tx, id: Str, take case: Case, what: Happening) {
  add_line(db, edit tx, id, edit case, what)
  db.save_case(id, case)
}

// The same, for a step that brings a statement in or changes the terms.
pub fn record_with_lapses(edit db: State, edit tx: Tx, id: Str, take case: Case, what: Happening) {
  add_line(db, edit tx, id, edit case, what)
  case.drop_lapsed_rulings(tx.now)
  db.save_case(id, case)
}

pub fn add_line(db: State, edit tx: Tx, id: Str, edit case: Case, what: Happening) {
  case.history.push(Event { at: tx.now, by: db.names.get(tx.user_id) else "", what })
  case_mail.announce(db, edit tx, id, case, what)
}
