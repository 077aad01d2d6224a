// The two statements, side by side. A side can edit its own until it's handed in.
import calls
import icons { Icon }
import uploads
import widgets/dialog
import widgets/toasts
import ../../share/dispute { Kind }
import ../../src/case_file { CaseFile, Line, SideFile }
import ../../src/statements
import ./clocks { zone_of }
import ./entry_forms { EntryEditor, NewEntry }
import ./exhibits { Exhibits }
import ./shown
import ./words { duration, period }

pub view Statements(file: CaseFile) {
  <div class="statements">
    <StatementCard file={file} party={file.customer}/>
    <StatementCard file={file} party={file.provider}/>
  </div>
}

view StatementCard(file: CaseFile, party: SideFile) {
  live may_write =
    file.stage is :collecting and file.seat == :side(party.side) and party.standing is :draft

  <div class="card stack statement of-{party.side.name}">
    <div class="row">
      <h2>"{party.name}'s account"</h2>
      match party.standing {
        :draft => <span class="badge end">"Draft"</span>
        :submitted => <span class="badge success end">"Submitted"</span>
        :closed => <span class="badge warning end">"Closed by the officer"</span>
      }
    </div>
    if party.lines.is_empty() {
      <p class="empty">"No outages or pauses."</p>
    } else {
      <ul class="list">
        for line in party.lines.sorted_by(it => it.entry.span.start) key line.entry.id {
          <EntryRow file={file} line={line} may_write={@may_write}/>
        }
      </ul>
    }
    <Exhibits case_id={file.id} attachments={party.attachments} may_write={@may_write}/>
    if @may_write { <WriterButtons file={file} party={party}/> }
  </div>
}

view EntryRow(file: CaseFile, line: Line, may_write: Bool) {
  live entry = line.entry
  live times = period(@entry.span, zone_of(file))
  live shown_entry = calls.deciding_on(@entry)
  var is_editing = false

  action remove() {
    skip if running

    if await dialog.confirm(
      "Remove this {@entry.kind.name}?",
      detail: @times,
      accept: "Remove",
      is_destructive: true,
    ) {
      await Server.statements.remove(file.id, @shown_entry.seen)
    }
  }

  <li>
    <Icon name={if @entry.kind is :outage { icons.phone_off } else { icons.circle_pause }}/>
    <div>
      <strong>"{@entry.kind.title} of {duration(@entry.span.length())}"</strong>
      <small>{@times}</small>
      if not @entry.note.is_blank() { <p class="typed">{@entry.note}</p> }
    </div>
    if may_write {
      name = "{@entry.kind.name} of {@times}"
      <button
        class="ghost icon small"
        aria-label="Edit {name}"
        data-tip="Edit"
        on.click={@is_editing = true}
      >
        <Icon name={icons.pencil}/>
      </button>
      <button
        class="ghost icon small"
        aria-label="Remove {name}"
        data-tip="Remove"
        on.click={remove()}
      >
        <Icon name={icons.trash}/>
      </button>
    }
    if @is_editing {
      <EntryEditor file={file} line={line} on.close={@is_editing = false}/>
    }
  </li>
}

view WriterButtons(file: CaseFile, party: SideFile) {
  live shown_contents = calls.deciding_on(shown.contents(party))
  live has_outage = party.lines.any(line => line.entry.kind is :outage)
  var adding: Kind? = none

  action submit() {
    skip if running

    question = if @has_outage {
      "Submit your account?"
    } else {
      "Submit that service was never down?"
    }

    if await dialog.confirm(
      question,
      detail: "After this, only the officer can reopen it.",
      accept: "Submit",
    ) {
      await Server.statements.submit(file.id, @shown_contents.seen)
      toasts.show("Your account has been submitted.", kind: :success)
    }
  }

  <div class="row">
    <button on.click={@adding = :outage}><Icon name={icons.plus}/>"Add an outage"</button>
    <button on.click={@adding = :pause}><Icon name={icons.plus}/>"Add a pause"</button>
    <button class="primary end" disabled={uploads.is_sending(file.id)} on.click={submit()}>
      "Submit account"
    </button>
  </div>
  if @adding is some(kind) {
    <NewEntry file={file} kind={kind} on.close={@adding = none}/>
  }
}
