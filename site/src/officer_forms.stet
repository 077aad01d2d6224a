// The forms behind an officer's buttons.
import calls { Seen }
import drafts
import editing { Draft }
import ../../share/dispute { Side }
import ../../share/record { Explanation, days_of_notice }
import ../../share/seen { WholeCase }
import ../../src/case_file { CaseFile }
import ../../src/judging
import ../../src/procedure
import ./layout { Field, FormButtons, FormDialog }
import ./words { money }

pub view DecideForm(file: CaseFile, seen: Seen<Int>, on.close) {
  var reasons = Draft<Explanation>.blank()

  <FormDialog title="Your decision" on.close={on.close()}>
    <form
      edits={edit @reasons}
      key={file.id}
      on.submit={await Server.judging.decide(file.id, seen, form)}
    >
      <p>"Both sides will see your reasons. After this, nothing in the case can change."</p>
      <label>"Your reasons" <textarea value={edit @reasons} rows="5" required></textarea></label>
      <drafts.Autosave name="decision"/>
      <FormButtons label="Award {money(file.award.amount)}" on.cancel={on.close()}/>
    </form>
  </FormDialog>
}

pub view DismissForm(file: CaseFile, seen: Seen<WholeCase>, on.close) {
  var reasons = Draft<Explanation>.blank()

  <FormDialog title="Dismiss this case" on.close={on.close()}>
    <form
      edits={edit @reasons}
      key={file.id}
      on.submit={await Server.judging.dismiss(file.id, seen, form)}
    >
      <p>"It ends with no award. After this, nothing in it can change."</p>
      <label>"Your reasons" <textarea value={edit @reasons} rows="5" required></textarea></label>
      <drafts.Autosave name="dismissal"/>
      <FormButtons label="Dismiss for good" on.cancel={on.close()}/>
    </form>
  </FormDialog>
}

pub view ReopenForm(file: CaseFile, seen: Seen<Int>, side: Side, on.close) {
  var why = Draft<Explanation>.blank()

  <FormDialog title="Reopen the {side.name}'s account" on.close={on.close()}>
    <form
      edits={edit @why}
      key={side.name}
      on.submit={
        await Server.procedure.reopen(file.id, seen, side, form)
        on.close()
      }
    >
      <p>
        "Your rulings stand, unless a dispute changes or comes to have more paid time at stake."
      </p>
      <label>
        "What they should look at" <textarea value={edit @why} rows="3" required></textarea>
      </label>
      <Field
        label="New due date"
        hint="At least {days_of_notice} days from today."
        name="due"
        type="date"
        required
      />
      <drafts.Autosave name="reopening {side.name}"/>
      <FormButtons label="Reopen" on.cancel={on.close()}/>
    </form>
  </FormDialog>
}

pub view AmendForm(file: CaseFile, on.close) {
  var draft = Draft.of(file.particulars)

  <FormDialog title="Amend this case" on.close={on.close()}>
    <form
      edits={edit @draft}
      key={file.id}
      on.submit={
        await Server.procedure.amend(file.id, form)
        on.close()
      }
    >
      <Field label="Subject" value={edit @draft.subject} required/>
      <div class="field-row">
        <Field
          label="Hourly rate ($)"
          inputmode="decimal"
          value={edit @draft.terms.hourly_rate}
          required
        />
        <Field
          label="Grace period (minutes)"
          inputmode="numeric"
          value={edit @draft.terms.grace_minutes}
          required
        />
        <Field label="Phone number" type="tel" value={edit @draft.line} required/>
        <Field
          label="Accounts due by"
          hint="An earlier day needs {days_of_notice} days' notice."
          type="date"
          value={edit @draft.due}
          required
        />
      </div>
      <p class="muted">"Both sides will see the change in the case's history."</p>
      <FormButtons label="Save" on.cancel={on.close()}/>
    </form>
  </FormDialog>
}
