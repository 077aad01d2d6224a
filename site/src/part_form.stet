// The form in which an officer upholds part of a dispute, and sees what that would give.
import calls { Seen }
import drafts
import editing { Draft }
import icons { Icon }
import zone { Zone }
import ../../share/dispute { Dispute, Kind, Reason, max_stretches }
import ../../src/case_file { CaseFile }
import ../../src/judging { InPart }
import ../../src/questions { Question }
import ../../src/stretches { Stretch }
import ./clocks { reading_at, zone_of }
import ./layout { Field, FormButtons, FormDialog }
import ./words { money, period }

// `name` tells this dispute's draft from the others, and `beside` is the reason beside the dispute.
// The draft has no copy of that, which could go out of date, but only a reason that's typed here.
pub view PartForm(
  file: CaseFile,
  dispute: Dispute,
  name: Str,
  seen: Seen<Question>,
  edit beside: Draft<Reason>,
  on.save,
  on.close,
) {
  var draft = Draft<InPart>.blank()
    .preset((edit new) => { new.stretches.set([whole_of(dispute, zone_of(file))]) })
  var last_typed: Text? = none
  var began_on_beside = false

  // This ends by itself at Discard, which empties the draft and sends no event.
  live is_typing = @last_typed == @draft.reason.text()
  live uses_beside = not @is_typing and @draft.reason.text().is_empty()
  live reason = Text(if @uses_beside { @beside.text() } else { @draft.reason.text() })
  live has_two_reasons = not (@is_typing and @began_on_beside)
    and not @beside.text().is_blank()
    and not @reason.contains(@beside.text())

  fn type_reason(text: Str) {
    if not @is_typing { @began_on_beside = @uses_beside }
    @last_typed = text
    editing.enter(edit @draft.reason, text)
  }

  fn swap_reasons() {
    own = copy @reason
    type_reason(@beside.text())
    editing.enter(edit @beside, own)
  }

  <FormDialog title="Uphold part of this dispute" on.close={on.close()}>
    <form
      edits={edit @draft}
      key={name}
      on.submit={
        (is_borrowed, keeps_beside) = (@uses_beside, @has_two_reasons)

        // The call reads the draft, so that holds a borrowed reason for as long as the call takes.
        editing.enter(edit @draft.reason, @reason)
        await Server.judging.rule_in_part(file.id, seen, form) catch refusal {
          if is_borrowed and not @is_typing { @draft.reason.set("") }
          fail refusal
        }

        if not keeps_beside { @beside.set("") }
        on.save()
      }
    >
      <p class="muted">
        "In dispute: {period(dispute.span, zone_of(file))}. {advice(dispute.kind)} Go by the clocks in {file.time_zone.replace("_", " ")}."
      </p>
      for i, stretch in @draft.stretches {
        <StretchFields
          number={i + 1}
          stretch={edit @draft.stretches[i]}
          may_remove={@draft.stretches.size > 1}
          on.remove={_ = @draft.stretches.remove(i)}
        />
      }
      <div class="row">
        <button
          type="button"
          class="small"
          disabled={@draft.stretches.size >= max_stretches}
          on.click={@draft.stretches.add().row.set(1 + Random.below(1 << 50))}
        >
          <Icon name={icons.plus}/>"Add a stretch"
        </button>
      </div>
      <p class="banner awarded outlook" role="status">
        if @draft.stretches.value() is some(typed) {
          <Trial case_id={file.id} dispute={dispute} typed={typed}/>
        } else {
          "Fill in each stretch to see what the award would be."
        }
      </p>
      <label>
        "Your reason"
        <textarea
          rows="3"
          value={@reason}
          form-part={edit @draft.reason}
          on.input={type_reason(value)}
          required
        ></textarea>
      </label>
      if @has_two_reasons {
        <div class="other-reason">
          <small class="muted">
            "You have another reason beside the dispute, which is kept there."
          </small>
          <p class="typed">{@beside.text()}</p>
          <button type="button" class="small" on.click={swap_reasons()}>
            "Use this one instead"
          </button>
        </div>
      }
      <drafts.Autosave name="ruling in part on {name}"/>
      <FormButtons label="Save ruling" on.cancel={on.close()}/>
    </form>
  </FormDialog>
}

fn whole_of(dispute: Dispute, zone: Zone) -> Stretch {
  Stretch { start: reading_at(dispute.span.start, zone), end: reading_at(dispute.span.end, zone) }
}

table advice(kind: Kind) -> Str {
  :outage => "When was service down? For the rest of that time, it was working."
  :pause  => "When is the pause allowed? For the rest of that time, it's refused."
}

view StretchFields(number: Int, edit stretch: Draft<Stretch>, may_remove: Bool, on.remove) {
  <div class="stretch" role="group" aria-label="Stretch {number}">
    <div class="row">
      <strong>"Stretch {number}"</strong>
      if may_remove {
        <button
          type="button"
          class="ghost small end"
          aria-label="Remove stretch {number}"
          on.click={on.remove()}
        >
          "Remove"
        </button>
      }
    </div>
    <div class="field-row">
      <Field label="From" type="datetime-local" value={edit @stretch.start} required/>
      <Field label="Until" type="datetime-local" value={edit @stretch.end} required/>
    </div>
  </div>
}

// An answer is never shown beside other stretches than those that it's for.
view Trial(case_id: Str, dispute: Dispute, typed: List<Stretch>) {
  live outlook = Server.judging.try_in_part(case_id, dispute, typed)

  if @outlook.failure is some(refusal) {
    {refusal.message}
  } else if @outlook is some(it) {
    if it.is_fully_ruled {
      "The award would be " <strong>{money(it.most)}</strong>
    } else {
      "The range would be " <strong>"{money(it.least)} – {money(it.most)}"</strong>
    }
  } else {
    "Working out the award…"
  }
}
