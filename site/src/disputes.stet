// Each dispute with its worth, and the officer's ruling on it.
import calls
import drafts
import editing { Draft }
import zone { Zone }
import ../../share/dispute { Kind, Reason, ReportedBy, Ruling }
import ../../share/terms { Money }
import ../../src/case_file { CaseFile }
import ../../src/judging
import ../../src/questions { Question }
import ./clocks { zone_of }
import ./ruling_in_part_form { RulingInPartForm }
import ./words { duration, extent, lapse_text, money, period, verdict }

pub view Disputes(file: CaseFile) {
  if file.questions.is_empty() {
    <p class="empty">
      if file.stage is :collecting {
        "Nothing is in dispute so far."
      } else {
        "Nothing is in dispute."
      }
    </p>
    return
  }

  tense = if file.decision is none { "is" } else { "was" }

  <p class="muted stake">
    <strong>"{money(file.at_stake)} {tense} at stake."</strong>
    " A dispute is worth what the customer loses if it goes against them and the rest go their way."
    if file.questions.sum(it => it.worth) != file.at_stake {
      " Here those don't add up to the total, since {why_totals_differ(file)}."
    }
  </p>
  <ol class="disputes">
    for i, question in file.questions key name_of(question) {
      // allow(old-index): the number is only shown, and a ruling goes by its dispute.
      <DisputeCard file={file} number={i + 1} question={question}/>
    }
  </ol>
}

// Rounding can put each worth out by a cent at most. A smaller excess may have either cause.
fn why_totals_differ(file: CaseFile) -> Text {
  excess = file.questions.sum(it => it.worth) - file.at_stake
  if excess > Money.units(file.questions.size) {
    "some minutes hang on more than one"
  } else {
    "each is rounded, and a minute can hang on more than one"
  }
}

fn name_of(question: Question) -> Text {
  times = question.dispute.span
  "{question.dispute.kind.name} {times.start} {times.end}"
}

table headline(kind: Kind, reported_by: ReportedBy) -> Str {
  :outage | :customer => "Only the customer says service was down"
  :outage | _         => "Only the provider says service was down"
  :pause  | :customer => "The customer reports a pause"
  :pause  | :provider => "The provider asks for a pause"
  :pause  | :both     => "Both sides report a pause"
}

view DisputeCard(file: CaseFile, number: Int, question: Question) {
  live times = question.dispute.span

  <li class="card dispute">
    <span class="numeral">"{number}"</span>
    <div>
      <h3>{headline(question.dispute.kind, question.dispute.reported_by)}</h3>
      <p class="muted times">"{period(@times, zone_of(file))} · {duration(@times.length())}"</p>
    </div>
    <p class="worth">
      <small class="muted">"Worth"</small><strong>{money(question.worth)}</strong>
    </p>
    <div class="stack rest">
      for i, remark in question.remarks key i {
        <p class="remark typed of-{remark.side.name}">
          <b>"{remark.side.title}: "</b>{remark.text}
        </p>
      }
      if question.remarks_left_out > 0 {
        <p class="muted">
          "The accounts have {question.remarks_left_out.with_noun("more note", "more notes")} on this."
        </p>
      }
      if question.lapse is some(why) {
        <p class="lapse">"The earlier ruling lapsed, since {lapse_text(why)}."</p>
      }
      <RulingArea file={file} number={number} question={question}/>
    </div>
  </li>
}

view RulingArea(file: CaseFile, number: Int, question: Question) {
  live may_rule = file.seat is :officer and file.stage is :ruling
  live shown_question = calls.deciding_on(question)
  var is_changing = false
  var is_splitting = false
  var reason = Draft<Reason>.blank()

  if question.ruling is some(ruling) {
    <div class="row">
      <Verdict ruling={ruling}/>
      if @may_rule {
        <button
          class="ghost small end"
          aria-label="Change ruling {number}"
          aria-expanded={@is_changing}
          on.click={@is_changing = not @is_changing}
        >
          "Change"
        </button>
      }
    </div>
    if ruling.is_in_part() { <Stretches ruling={ruling} zone={zone_of(file)}/> }
  } else if not @may_rule {
    <p><span class="badge verdict">"No ruling"</span></p>
  }
  if @may_rule and (@is_changing or @is_splitting or question.ruling is none) {
    <form
      edits={edit @reason}
      key={name_of(question)}
      on.submit={
        await Server.judging.rule(file.id, @shown_question.seen, form)
        @is_changing = false
      }
    >
      <div class="row">
        // In an input, Enter would press the first button, and so make a ruling.
        <textarea
          value={edit @reason}
          rows="1"
          aria-label="Reason for ruling {number}"
          placeholder="Your reason (optional)"
        ></textarea>
        for is_upheld in [true, false] key is_upheld {
          label = choice(question.dispute.kind, is_upheld)
          <button name="is_upheld" value="{is_upheld}" aria-label="{label}, dispute {number}">
            {label}
          </button>
        }
        <button
          type="button"
          aria-label="Uphold in part, dispute {number}"
          on.click={@is_splitting = true}
        >
          "Uphold in part"
        </button>
      </div>
      <drafts.Autosave name="ruling on {name_of(question)}"/>
    </form>
  }
  if @may_rule and @is_splitting {
    <RulingInPartForm
      file={file}
      dispute={question.dispute}
      name={name_of(question)}
      seen={@shown_question.seen}
      beside={edit @reason}
      on.save={
        @is_splitting = false
        @is_changing = false
      }
      on.close={@is_splitting = false}
    />
  }
}

table choice(kind: Kind, is_upheld: Bool) -> Str {
  :outage | true  => "It was down"
  :outage | false => "It was working"
  :pause  | true  => "Allow pause"
  :pause  | false => "Refuse pause"
}

view Verdict(ruling: Ruling) {
  <p class="typed">
    <span
      class="badge verdict"
      class.of-customer={ruling.time_for(:provider).is_empty()}
      class.of-provider={ruling.time_for(:customer).is_empty()}
      class.warning={ruling.is_in_part()}
    >
      {verdict(ruling)}
    </span>
    " {ruling.reason}"
  </p>
}

view Stretches(ruling: Ruling, zone: Zone) {
  <div class="stretches">
    <p>"{extent(ruling)}:"</p>
    <ul>
      for times in ruling.stretches key times.start { <li>{period(times, zone)}</li> }
    </ul>
  </div>
}
