// What a side does to its own statement. No call says which side: that comes from who is calling.
import calls { Edit, Seen }
import zone { LocalTime }
import server/backend { Tx, User }
import ../share/dispute { Kind, Reason }
import ../share/record { Entry }
import ./access
import ./local_time
import ./state { State }

// This keeps one side from making a case too slow for anyone to open.
const max_entries = 100

// An entry as it's typed, by the clocks in the case's time zone.
pub data Typed { kind: Kind, start: LocalTime, end: LocalTime, note: Reason }

pub fn as_typed(entry: Entry, time_zone: Str) -> Typed {
  Typed {
    kind: entry.kind,
    start: local_time.on_the_clock(entry.span.start, time_zone),
    end: local_time.on_the_clock(entry.span.end, time_zone),
    note: entry.note,
  }
}

fn Typed.to_entry(self, id: Str, time_zone: Str, now: Moment) -> Entry {
  Entry { id, kind: @kind, span: local_time.past_span(@start, @end, time_zone, now), note: @note }
}

export mutation add(user: User, edit db: State, edit tx: Tx, id: Text, typed: Typed) {
  (found, side) = access.to_write(db, user, id)
  var case = found
  if case.statement(side).entries.size >= max_entries {
    fail calls.invalid("An account can have up to {max_entries} entries.")
  }

  entry = typed.to_entry(tx.new_id(), case.time_zone, tx.now)
  case.statement(side).entries.push(entry)
  db.save_case(id, case)
}

export mutation change(
  user: User,
  edit db: State,
  edit tx: Tx,
  id: Text,
  entry_id: Text,
  typed: Edit<Typed>,
) -> Typed {
  (found, side) = access.to_write(db, user, id)
  var case = found
  edited = change_entry(edit case.statement(side).entries, entry_id, typed, found.time_zone, tx.now)
  db.save_case(id, case)
  edited
}

fn change_entry(
  edit entries: List<Entry>,
  entry_id: Str,
  typed: Edit<Typed>,
  time_zone: Str,
  now: Moment,
) -> Typed {
  at = position(entries, entry_id) else fail calls.invalid("That entry has been removed.")
  entries[at] = typed.over(as_typed(entries[at], time_zone)).to_entry(entry_id, time_zone, now)
  as_typed(entries[at], time_zone)
}

export mutation remove(user: User, edit db: State, id: Text, seen: Seen<Entry>) {
  (found, side) = access.to_write(db, user, id)
  var case = found
  at = position(case.statement(side).entries, seen.value.id) else return
  seen.check_unchanged(case.statement(side).entries.remove(at))
  db.save_case(id, case)
}

// An agent mustn't hand in a colleague's edit unread, so this takes the entries that were shown.
export mutation submit(user: User, edit db: State, edit tx: Tx, id: Text, seen: Seen<List<Entry>>) {
  (found, side) = access.to_write(db, user, id)
  var case = found
  seen.check_unchanged(case.statement(side).entries)
  case.statement(side).standing = :submitted
  db.record(edit tx, id, case, :submitted(side))
}

fn position(entries: [Entry], entry_id: Str) -> Size? {
  entries.find_where(entry => entry.id == entry_id)
}
