// Tells an officer which sides can't sign in to write their account, and why.
import widgets/toasts
import ../../src/case_file { CaseFile }
import ../../src/lockouts { Absentee }

pub view LockoutAlerts(file: CaseFile) {
  live found = Server.lockouts.list(file.id)

  for lockout in @found else [] {
    <div class="alert warning lockout">
      <div class="stack">
        <strong>"Nobody can sign in as the {lockout.side.name}"</strong>
        if lockout.people.is_empty() {
          <p>"{file.provider.name} has no agent to answer for it."</p>
        }
        for person in lockout.people { <Obstacle file={file} person={person}/> }
      </div>
    </div>
  }
}

view Obstacle(file: CaseFile, person: Absentee) {
  who = "{person.name} ({person.email})"

  <div class="row">
    <p class="typed">
      match person.obstacle {
        :not_accepted => "{who} hasn't accepted the invitation."
        :disabled => "The sign-in of {who} is disabled."
      }
    </p>
    if person.obstacle is :not_accepted and file.seat is :officer {
      <button
        class="small"
        aria-label="Invite {person.email} again"
        on.click={
          await Server.lockouts.invite_again(file.id, person.id)
          toasts.show("The invitation was sent again.", kind: :success)
        }
      >
        "Invite again"
      </button>
    }
  </div>
}
