// An officer's buttons, apart from those that rule on a dispute.
import calls
import icons { Icon }
import widgets/dialog
import widgets/menus
import ../../share/dispute { Side }
import ../../src/case_file { CaseFile, SideFile }
import ../../src/lockouts
import ../../src/procedure
import ./officer_forms { AmendForm, DecideForm, DismissForm, ReopenForm }
import ./shown

type Task = amend | reopen(Side) | dismiss

pub view CaseMenu(file: CaseFile) {
  live shown_revision = calls.deciding_on(file.revision)
  live shown_case = calls.deciding_on(shown.whole_case(file))
  var chosen: Task? = none

  <menus.Menu>
    view label() { "Manage case" <Icon name={icons.chevron_down}/> }
    <menus.MenuItem on.click={@chosen = :amend}>"Amend the terms"</menus.MenuItem>
    for party in [file.customer, file.provider] if party.standing is not :draft {
      <menus.MenuItem on.click={@chosen = :reopen(party.side)}>
        "Reopen the {party.side.name}'s account"
      </menus.MenuItem>
    }
    <menus.MenuItem on.click={@chosen = :dismiss}>"Dismiss the case"</menus.MenuItem>
  </menus.Menu>
  match @chosen {
    some(:amend) => <AmendForm file={file} on.close={@chosen = none}/>
    some(:reopen(side)) => <ReopenForm
      file={file}
      seen={@shown_revision.seen}
      side={side}
      on.close={@chosen = none}
    />
    some(:dismiss) => <DismissForm file={file} seen={@shown_case.seen} on.close={@chosen = none}/>
    none => {}
  }
}

pub view DecideButton(file: CaseFile) {
  live shown_revision = calls.deciding_on(file.revision)
  var is_open = false

  <button class="primary" on.click={@is_open = true}>
    <Icon name={icons.gavel}/>"Decide the case"
  </button>
  if @is_open {
    <DecideForm file={file} seen={@shown_revision.seen} on.close={@is_open = false}/>
  }
}

pub view CloseButton(file: CaseFile, party: SideFile) {
  live shown_revision = calls.deciding_on(file.revision)

  <button
    on.click={
      is_locked_out = (await Server.lockouts.list(file.id)).any(it => it.side == party.side)
      warning = if is_locked_out {
        "Nobody on that side can sign in, and the history will say so. "
      } else {
        ""
      }
      detail = "{warning}Their draft is taken as it stands. You can reopen it later."
      if await dialog.confirm("Go on without {party.name}?", detail: detail, accept: "Close it") {
        await Server.procedure.close(file.id, @shown_revision.seen, party.side)
      }
    }
  >
    "Close the {party.side.name}'s account"
  </button>
}

pub view TakeOverButton(file: CaseFile) {
  live shown_revision = calls.deciding_on(file.revision)

  <button
    on.click={
      detail = "{file.officer} will no longer be able to rule on it."
      if await dialog.confirm("Take over this case?", detail: detail, accept: "Take it over") {
        await Server.procedure.take_over(file.id, @shown_revision.seen)
      }
    }
  >
    "Take over"
  </button>
}
