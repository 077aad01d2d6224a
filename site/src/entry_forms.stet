// The forms that add an outage or a pause, and edit one.
import drafts
import editing { Draft }
import ../../share/dispute { Kind }
import ../../src/case_file { CaseFile, Line }
import ../../src/statements { Typed }
import ./layout { Field, FormButtons, FormDialog }
import ./words { zone_label }

pub view NewEntry(file: CaseFile, kind: Kind, on.close) {
  var draft = Draft<Typed>.blank().preset((edit new) => new.kind.set(kind))

  <FormDialog title="New {kind.name}" on.close={on.close()}>
    <form
      edits={edit @draft}
      key={kind.name}
      on.submit={
        await Server.statements.add(file.id, form)
        on.close()
      }
    >
      <EntryFields draft={edit @draft} kind={kind} zone={file.time_zone}/>
      <drafts.Autosave name="new {kind.name}"/>
      <FormButtons label="Add" on.cancel={on.close()}/>
    </form>
  </FormDialog>
}

pub view EntryEditor(file: CaseFile, line: Line, on.close) {
  var draft = Draft.of(line.typed)

  <FormDialog title="Edit this {line.entry.kind.name}" on.close={on.close()}>
    <form
      edits={edit @draft}
      key={line.entry.id}
      on.submit={
        await Server.statements.change(file.id, line.entry.id, form)
        on.close()
      }
    >
      <EntryFields draft={edit @draft} kind={line.entry.kind} zone={file.time_zone}/>
      <drafts.Autosave name="entry {line.entry.id}"/>
      <FormButtons label="Save" on.cancel={on.close()}/>
    </form>
  </FormDialog>
}

view EntryFields(edit draft: Draft<Typed>, kind: Kind, zone: Str) {
  <p class="muted">"{advice(kind)} Go by the clocks in {zone_label(zone)}."</p>
  <div class="field-row">
    <Field label="From" type="datetime-local" value={edit @draft.start} required/>
    <Field label="Until" type="datetime-local" value={edit @draft.end} required/>
  </div>
  <label>"What happened" <textarea rows="3" value={edit @draft.note}></textarea></label>
}

table advice(kind: Kind) -> Str {
  :outage => "When was service down? It's fine if this overlaps another outage."
  :pause  => "A pause is time that shouldn't be paid for, as when a repair visit was refused. It reduces the award only if the officer allows it."
}
