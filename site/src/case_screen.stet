// One case.
import locale
import widgets/tabs
import ../../src/case_file { CaseFile }
import ../../src/other_cases
import ./amounts { Amounts }
import ./disputes { Disputes }
import ./history { History }
import ./layout { Shell }
import ./lockout_alerts { LockoutAlerts }
import ./next_step { DecisionNotice, NextStep }
import ./officer_actions { CaseMenu, TakeOverButton }
import ./other_cases_list { OtherCasesList }
import ./statement_cards { Statements }
import ./timelines { Timelines }
import ./words { StageBadge, terms_text, zone_label }

type Tab = accounts | disputes | history

view CaseScreen(id: Text) at "/cases/{id}" in Shell {
  live file = await Server.case_file.get(id)
  live others = await Server.other_cases.list(id)
  var tab: Tab = if @file.stage is :collecting { :accounts } else { :disputes }

  fn go_to(wanted: Tab) {
    @tab = wanted
    Window.focus("details")
  }

  <title>{@file.particulars.subject}</title>
  <header>
    <hgroup>
      <h1>{@file.particulars.subject}</h1>
      <p>"{@file.customer.name} v. {@file.provider.name} " <StageBadge stage={@file.stage}/></p>
    </hgroup>
    if @file.decision is none and @file.seat is :officer { <CaseMenu file={@file}/> }
    if @file.decision is none and @file.seat is :observer { <TakeOverButton file={@file}/> }
  </header>
  <Facts file={@file}/>
  if @file.decision is some(decision) {
    <DecisionNotice file={@file} decision={decision}/>
  } else {
    <NextStep file={@file} on.write={go_to(:accounts)} on.rule={go_to(:disputes)}/>
    if @file.stage is :collecting and @file.seat is not :side(_) { <LockoutAlerts file={@file}/> }
  }
  <OtherCasesList others={@others}/>
  <Amounts file={@file}/>
  <Timelines file={@file}/>

  // A printed decision has its rulings, even if it's printed from the browser's own menu.
  if @file.decision is not none and @tab is not :disputes {
    <div class="stack paper-only"><Disputes file={@file}/></div>
  }
  <CaseTabs file={@file} tab={edit @tab}/>
}

view CaseTabs(file: CaseFile, edit tab: Tab) {
  <div id="details" class="stack" tabindex="-1">
    <tabs.Tabs
      id="case-tabs"
      aria-label="Parts of the case"
      items={Tab.all}
      selected={@tab}
      on.select={@tab = value}
    >
      view label(item) {
        match item {
          :accounts => "Accounts"
          :disputes => "Disputes ({file.questions.size})"
          :history => "History"
        }
      }
    </tabs.Tabs>
    <tabs.Panel id="case-tabs" class="stack">
      match @tab {
        :accounts => <Statements file={file}/>
        :disputes => <Disputes file={file}/>
        :history => <History file={file}/>
      }
    </tabs.Panel>
  </div>
}

view Facts(file: CaseFile) {
  <dl class="facts">
    <div><dt>"Case"</dt><dd>{file.id}</dd></div>
    <div><dt>"Phone number"</dt><dd>{file.particulars.line}</dd></div>
    <div><dt>"Compensation"</dt><dd>{terms_text(file.particulars.terms)}</dd></div>
    <div><dt>"Accounts due"</dt><dd>{locale.date(file.particulars.due)}</dd></div>
    <div><dt>"Officer"</dt><dd>{file.officer}</dd></div>
    <div><dt>"Times are in"</dt><dd>{zone_label(file.time_zone)}</dd></div>
  </dl>
}
