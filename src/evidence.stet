// Files that back up a statement, such as a fault log or a bill. They're part of it, so they can
// change only when it can.
import calls { Upload }
import server/backend { After, Request, Tx, User }
import server/backend_uploads { SavedFile }
import server/http
import ./access
import ./case { Exhibit }
import ./state { database, State }

const max_exhibits = 10

export mutation attach(_user: User, id: Text, upload: Upload<5_000_000>) -> After<NewExhibit, ()> {
  After(NewExhibit { case_id: id, upload })
}

data NewExhibit { case_id: Text, upload: Upload<5_000_000> }

NewExhibit is backend_uploads.Change {
  fn save(self, user: User, edit db: State, edit tx: Tx, file: SavedFile) {
    (found, side) = access.to_write(db, user, @case_id)
    var case = found
    if case.statement(side).exhibits.size >= max_exhibits {
      fail calls.invalid("An account can have up to {max_exhibits} files.")
    }

    case.statement(side).exhibits.push(Exhibit { id: tx.new_id(), file })
    db.save_case(@case_id, case)
  }
}

export mutation remove(user: User, edit db: State, id: Text, exhibit_id: Text) {
  (found, side) = access.to_write(db, user, id)
  var case = found
  case.statement(side).exhibits.retain(exhibit => exhibit.id != exhibit_id)
  db.save_case(id, case)
}

pub fn send(
  caller: http.SignedIn<Text>,
  edit out: http.Stream,
  request: Request,
  id: Str,
  exhibit_id: Str,
) {
  folder = database.upload_folder()
  backend_uploads.send(request, caller, database.state(), folder, edit out, (db, user) => {
    case = access.to_read(db, user, id).case
    exhibits = case.by_customer.exhibits + case.by_provider.exhibits
    exhibits.first_where(it => it.id == exhibit_id)?.file else fail calls.not_found()
  })
}
