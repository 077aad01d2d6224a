// One case.
import locale
import ../../src/case_file { CaseFile }
import ./amounts { Amounts }
import ./layout { Shell }
import ./statement_cards { Statements }
import ./timelines { Timelines }
import ./words { StageBadge, terms_text }

view CaseScreen(id: Text) at "/cases/{id}" in Shell {
  live file = await Server.case_file.get(id)

  <title>{@file.particulars.subject}</title>
  <header>
    <hgroup>
      <h1>{@file.particulars.subject}</h1>
      <p>"{@file.customer.name} v. {@file.provider.name} " <StageBadge stage={@file.stage}/></p>
    </hgroup>
  </header>
  <Facts file={@file}/>
  <Amounts file={@file}/>
  <Timelines file={@file}/>
  <Statements file={@file}/>
}

view Facts(file: CaseFile) {
  <dl class="facts">
    <div><dt>"Case"</dt><dd>{file.id}</dd></div>
    <div><dt>"Phone number"</dt><dd>{file.particulars.line}</dd></div>
    <div><dt>"Compensation"</dt><dd>{terms_text(file.particulars.terms)}</dd></div>
    <div><dt>"Accounts due"</dt><dd>{locale.date(file.particulars.due)}</dd></div>
    <div><dt>"Officer"</dt><dd>{file.officer}</dd></div>
    <div><dt>"Times are in"</dt><dd>{file.time_zone.replace("_", " ")}</dd></div>
  </dl>
}
