// What a side does to its own statement. No call says which side: that comes from who is calling.
import calls { Edit, Seen }
import zone { LocalTime, Zone }
import server/backend { Tx, User }
import ../share/dispute { Kind, Reason }
import ../share/record { Entry }
import ../share/seen { Contents }
import ../share/span { moment_of }
import ./access
import ./history
import ./local_time
import ./state { State }

// This keeps one side from making a case too slow for anyone to open.
const max_entries = 100

// An entry as it's typed, by the clocks in the case's time zone.
pub data Typed { kind: Kind, start: LocalTime, end: LocalTime, note: Reason }

pub fn as_typed(entry: Entry, clocks: Zone) -> Typed {
  claim result.kind == entry.kind and result.note == entry.note

  Typed {
    kind: entry.kind,
    start: clocks.to_local(moment_of(entry.span.start)),
    end: clocks.to_local(moment_of(entry.span.end)),
    note: entry.note,
  }
}

fn Typed.to_entry(self, id: Str, clocks: Zone, now: Moment) -> Entry {
  claim if succeeds {
    result.id == id and result.kind == @kind and result.note == @note
  }

  Entry { id, kind: @kind, span: local_time.past_span(@start, @end, clocks, now), note: @note }
}

export mutation add(user: User, edit db: State, edit tx: Tx, id: Text, typed: Typed) {
  (found, side) = access.to_write(db, user, id)
  var case = found
  add_entry(edit case.statement(side).entries, tx.new_id(), typed, found.clocks(), tx.now)
  db.save_case(id, case)
}

// The proof of `State.rules` for `add` needs this claim.
fn add_entry(edit entries: List<Entry>, entry_id: Str, typed: Typed, clocks: Zone, now: Moment) {
  claim if succeeds { entries.size == (old entries).size + 1 }

  if entries.size >= max_entries {
    fail calls.invalid("An account can have up to {max_entries} entries.")
  }

  entries.push(typed.to_entry(entry_id, clocks, now))
}

export mutation change(
  user: User,
  edit db: State,
  edit tx: Tx,
  id: Text,
  entry_id: Text,
  typed: Edit<Typed>,
) -> Typed {
  (found, side) = access.to_write(db, user, id)
  var case = found
  edited = change_entry(edit case.statement(side).entries, entry_id, typed, found.clocks(), tx.now)
  db.save_case(id, case)
  edited
}

// The proof of `State.rules` for `change` needs the claims here and on the two conversions above.
fn change_entry(
  edit entries: List<Entry>,
  entry_id: Str,
  typed: Edit<Typed>,
  clocks: Zone,
  now: Moment,
) -> Typed {
  claim entries.size == (old entries).size

  for edit entry in entries {
    if entry.id != entry_id { continue }
    edited = typed.over(as_typed(entry, clocks))
    entry = edited.to_entry(entry_id, clocks, now)
    return as_typed(entry, clocks)
  }

  fail calls.invalid("That entry has been removed.")
}

export mutation remove(user: User, edit db: State, id: Text, seen: Seen<Entry>) {
  (found, side) = access.to_write(db, user, id)
  var case = found
  at = case.statement(side).entries.find_where(entry => entry.id == seen.value.id) else return
  seen.check_unchanged(case.statement(side).entries.remove(at))
  db.save_case(id, case)
}

// An agent mustn't hand in a colleague's edit unread, so this takes all that was shown.
export mutation submit(user: User, edit db: State, edit tx: Tx, id: Text, seen: Seen<Contents>) {
  (found, side) = access.to_write(db, user, id)
  var case = found
  seen.check_unchanged(case.statement(side).contents())
  case.statement(side).standing = :submitted
  history.record_with_lapses(edit db, edit tx, id, case, :submitted(side))
}
