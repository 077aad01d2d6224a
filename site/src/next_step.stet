// Tells whoever is looking what the case is waiting for, or how it ended.
import icons { Icon }
import locale
import ../../share/record { Decision }
import ../../src/case_file { CaseFile, SideFile }
import ./clocks { zone_of }
import ./officer_actions { CloseButton, DecideButton }
import ./words { money }

// `on.write` and `on.rule` ask to be shown the accounts and the disputes.
pub view NextStep(file: CaseFile, on.write, on.rule) {
  live awaited = [file.customer, file.provider].filter(party => party.standing is :draft)

  if file.stage is :ruling {
    <AwaitingDecision file={file} on.rule={on.rule()}/>
  } else if @awaited.first_where(party => file.seat == :side(party.side)) is some(own) {
    <YourTurn file={file} own={own} on.write={on.write()}/>
  } else {
    closable = @awaited.filter(party => file.seat is :officer and party.is_late)
    <Banner
      title="Waiting for {locale.list(@awaited.map(it => it.name))}"
      detail={deadline_text(file)}
      is_yours={not closable.is_empty()}
    >
      for party in closable { <CloseButton file={file} party={party}/> }
    </Banner>
  }
}

// src/deadlines.stet says who is late. The provider's day is only mentioned while it matters.
fn deadline_text(file: CaseFile) -> Text {
  (customer, provider) = (file.customer, file.provider)
  (due, extended) = (locale.date(customer.last_day, :long), locale.date(provider.last_day, :long))
  has_extension = provider.standing is :draft and provider.last_day != customer.last_day

  match (has_extension, customer.is_late, provider.is_late) {
    (false, false, _) => "Accounts are due by {due}."
    (false, true, _) =>
      "Accounts were due by {due}, so the officer may now take a draft as it stands."
    (true, false, _) =>
      "Accounts are due by {due}. {provider.name} has until {extended}, since its agent is new."
    (true, true, false) if customer.standing is :draft => "Accounts were due by {due}, so the officer may now take {customer.name}'s draft as it stands. {provider.name} has until {extended}, since its agent is new."
    (true, true, false) =>
      "Accounts were due by {due}. {provider.name} has until {extended}, since its agent is new."
    (true, true, true) => "Accounts were due by {due}, and {provider.name} had until {extended}, so the officer may now take a draft as it stands."
  }
}

view YourTurn(file: CaseFile, own: SideFile, on.write) {
  last_reopening =
    copy file.history.last_where(it => it.what is :reopened(side, _, _) and side == own.side)
  request = match last_reopening?.what {
    some(:reopened(_, why, _)) => "The officer has reopened your account: “{why}”"
    else => "Enter each outage and any pauses, and then submit your account."
  }

  <Banner title="It's your turn" detail="{request} {deadline_text(file)}" is_yours={true}>
    <button on.click={on.write()}>"Go to your account"<Icon name={icons.arrow_down}/></button>
  </Banner>
}

view AwaitingDecision(file: CaseFile, on.rule) {
  if file.seat is not :officer {
    <Banner
      title="Waiting for {file.officer}"
      detail="Both accounts are in. A ruling can change until the case is decided."
    />
  } else if file.is_fully_ruled {
    <Banner
      title="Ready to decide"
      detail="Both accounts are in, and nothing is left to rule on."
      is_yours={true}
    >
      <DecideButton file={file}/>
    </Banner>
  } else {
    left = file.questions.count(it => it.ruling is none).with_noun("dispute", "disputes")
    <Banner
      title="{left} left to rule on"
      detail="You can decide the case once each has a ruling."
      is_yours={true}
    >
      <button on.click={on.rule()}>"Go to the disputes"<Icon name={icons.arrow_down}/></button>
    </Banner>
  }
}

view Banner(title: Str, detail: Str, is_yours: Bool = false, children: view()) {
  <div class="banner" class.yours={is_yours}>
    <div><strong>{title}</strong><p class="typed">{detail}</p></div>
    children()
  </div>
}

pub view DecisionNotice(file: CaseFile, decision: Decision) {
  <div class="banner decision" class.awarded={decision.outcome is not :dismissed}>
    <div class="stack">
      <h2>
        match decision.outcome {
          :awarded(amount) => "{file.provider.name} owes {file.customer.name} {money(amount)}"
          :dismissed => "This case was dismissed"
        }
      </h2>
      <p class="typed">{decision.reasons}</p>
      <small class="muted">
        "Decided by {file.officer} on {locale.date(zone_of(file).to_local(decision.at).date, :long)}. Nothing in this case can change."
      </small>
    </div>
    <button on.click={Window.print()}><Icon name={icons.printer}/>"Print"</button>
  </div>
}
