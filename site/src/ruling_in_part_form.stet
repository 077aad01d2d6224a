// The form in which an officer upholds part of a dispute, and sees what that would give.
import calls { Seen }
import drafts
import editing { Draft }
import icons { Icon }
import zone { Zone }
import ../../share/dispute { Dispute, Kind, Reason, max_stretches }
import ../../src/case_file { CaseFile }
import ../../src/judging { InPart }
import ../../src/questions { Question }
import ../../src/stretches { Stretch }
import ./clocks { reading_at, zone_of }
import ./layout { Field, FormButtons, FormDialog }
import ./two_reasons { TwoReasons, Typing }
import ./words { money, period, zone_label }

// `name` tells this dispute's draft from the others, and `beside` is the reason beside the dispute.
pub view RulingInPartForm(
  file: CaseFile,
  dispute: Dispute,
  name: Str,
  seen: Seen<Question>,
  edit beside: Draft<Reason>,
  on.save,
  on.close,
) {
  var draft = Draft<InPart>.blank()
    .preset((edit new) => { new.stretches.set([whole_of(dispute, zone_of(file))]) })
  var typing: Typing? = none
  live reasons = TwoReasons { beside: @beside.text(), own: @draft.reason.text(), typing: @typing }

  <FormDialog title="Uphold part of this dispute" on.close={on.close()}>
    <form
      edits={edit @draft}
      key={name}
      on.submit={
        at_press = copy @reasons

        // The call can only read the draft, so the reason that's shown has to be in there.
        editing.enter(edit @draft.reason, at_press.shown())
        await Server.judging.rule_in_part(file.id, seen, form) catch refusal {
          if @reasons.is_stray_copy(at_press) { @draft.reason.set("") }
          fail refusal
        }

        if not at_press.keeps_beside() { @beside.set("") }
        on.save()
      }
    >
      <p class="muted">
        "In dispute: {period(dispute.span, zone_of(file))}. {advice(dispute.kind)} Go by the clocks in {zone_label(file.time_zone)}."
      </p>
      <StretchList draft={edit @draft}/>
      <p class="banner awarded outlook" role="status">
        if @draft.stretches.value() is some(typed) {
          <Trial case_id={file.id} dispute={dispute} typed={typed}/>
        } else {
          "Fill in each stretch to see what the award would be."
        }
      </p>
      <ReasonBox
        reasons={@reasons}
        own={edit @draft.reason}
        beside={edit @beside}
        typing={edit @typing}
      />
      <drafts.Autosave name="ruling in part on {name}"/>
      <FormButtons label="Save ruling" on.cancel={on.close()}/>
    </form>
  </FormDialog>
}

// ## The reason

view ReasonBox(
  reasons: TwoReasons,
  edit own: Draft<Reason>,
  edit beside: Draft<Reason>,
  edit typing: Typing?,
) {
  fn type_reason(text: Str) {
    @typing = reasons.typing_next(text)
    editing.enter(edit @own, text)
  }

  fn swap() {
    was_shown = reasons.shown()
    type_reason(reasons.beside)
    editing.enter(edit @beside, was_shown)
  }

  <label>
    "Your reason"
    <textarea
      rows="3"
      value={reasons.shown()}
      form-part={edit @own}
      on.input={type_reason(value)}
      required
    ></textarea>
  </label>
  if reasons.keeps_beside() {
    <div class="other-reason">
      <small class="muted">
        "You have another reason beside the dispute, which is kept there."
      </small>
      <p class="typed">{reasons.beside}</p>
      <button type="button" class="small" on.click={swap()}>"Use this one instead"</button>
    </div>
  }
}

// ## The stretches

fn whole_of(dispute: Dispute, zone: Zone) -> Stretch {
  Stretch { start: reading_at(dispute.span.start, zone), end: reading_at(dispute.span.end, zone) }
}

table advice(kind: Kind) -> Str {
  :outage => "When was service down? For the rest of that time, it was working."
  :pause  => "When is the pause allowed? For the rest of that time, it's refused."
}

view StretchList(edit draft: Draft<InPart>) {
  for i, stretch in @draft.stretches {
    <StretchFields
      number={i + 1}
      stretch={edit @draft.stretches[i]}
      may_remove={@draft.stretches.size > 1}
      on.remove={_ = @draft.stretches.remove(i)}
    />
  }
  <div class="row">
    <button
      type="button"
      class="small"
      disabled={@draft.stretches.size >= max_stretches}
      on.click={@draft.stretches.add().row.set(1 + Random.below(1 << 50))}
    >
      <Icon name={icons.plus}/>"Add a stretch"
    </button>
  </div>
}

view StretchFields(number: Int, edit stretch: Draft<Stretch>, may_remove: Bool, on.remove) {
  <div class="stretch" role="group" aria-label="Stretch {number}">
    <div class="row">
      <strong>"Stretch {number}"</strong>
      if may_remove {
        <button
          type="button"
          class="ghost small end"
          aria-label="Remove stretch {number}"
          on.click={on.remove()}
        >
          "Remove"
        </button>
      }
    </div>
    <div class="field-row">
      <Field label="From" type="datetime-local" value={edit @stretch.start} required/>
      <Field label="Until" type="datetime-local" value={edit @stretch.end} required/>
    </div>
  </div>
}

// An answer is never shown beside other stretches than those that it's for.
view Trial(case_id: Str, dispute: Dispute, typed: List<Stretch>) {
  live outlook = Server.judging.try_in_part(case_id, dispute, typed)

  if @outlook.failure is some(refusal) {
    {refusal.message}
  } else if @outlook is some(it) {
    if it.is_fully_ruled {
      "The award would be " <strong>{money(it.most)}</strong>
    } else {
      "The range would be " <strong>"{money(it.least)} – {money(it.most)}"</strong>
    }
  } else {
    "Working out the award…"
  }
}
