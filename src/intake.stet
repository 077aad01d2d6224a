// Opening a case.
import calls
import tzdata
import server/backend { After, Staff, Tx }
import ../share/record { Particulars }
import ./account { UserName }
import ./case { Case, Party }
import ./history
import ./local_time
import ./mailing
import ./people
import ./state { State }

pub data Complaint { customer_name: UserName, email: Text, provider_id: Text, time_zone: Text }

export query time_zones(_: Staff) -> List<Text> {
  // Short names such as EST are left out, since they ignore summer time.
  tzdata.names().filter(name => name == "UTC" or (name.has('/') and not name.starts_with("Etc/")))
}

// Returns the new case's id.
export mutation open(
  _: Staff,
  complaint: Complaint,
  particulars: Particulars,
) -> After<Opening, Text> {
  mailing.check_can_send()
  After(Opening { id: "{random_letters(4)}-{random_letters(4)}", complaint, particulars })
}

// A case's id is read out over the phone, so these have no lookalikes. It's random so that it
// doesn't tell a side how many other cases there are.
fn random_letters(count: Size) -> Text {
  letters = "23456789BCDFGHJKMNPQRTVWXY".chars.list()
  var drawn = ""
  for _ in 0..count { drawn.push_char(letters[Random.below(letters.size)]) }
  drawn
}

data Opening { id: Text, complaint: Complaint, particulars: Particulars }

Opening is backend.Change {
  fn save(self, staff: Staff, edit db: State, edit tx: Tx) -> Text {
    Complaint { customer_name, email, provider_id, time_zone } = @complaint
    if db.cases.has(@id) {
      fail calls.invalid("That drew another case's number. Try again.")
    }

    local_time.check_gives_notice(@particulars.due, time_zone, tx.now)
    provider = db.providers.get(provider_id)
      else fail calls.invalid("Choose a provider from the register.", field: "provider_id")
    opener = db.actor(tx.user_id, tx.role)
    customer = people.find_or_invite(staff, edit db, edit tx, customer_name, email)
    case = Case {
      customer: Party { id: customer.id, name: customer_name },
      provider: Party { id: provider_id, name: provider.name },
      officer: Party { id: tx.user_id, name: account.name_of(db, tx.user_id) },
      time_zone,
      particulars: @particulars,
      opened_at: tx.now,
    }

    if case.seat_of(opener) is not some(:officer) {
      fail calls.forbidden("You're a side in this case, so another officer has to open it.")
    }

    history.record(edit db, edit tx, @id, case, :opened(@particulars))
    @id
  }
}
