// The first screen, which lists a person's cases.
import icons { Icon }
import extra/data_table { DataTable, FilterOption }
import ../../share/record { Stage }
import ../../src/account
import ../../src/docket { Row }
import ./layout { Shell }
import ./words { StageBadge, money, stage_label }

view CasesScreen() at "/" in Shell {
  live me = await Server.account.me()
  live rows = await Server.docket.list()

  <title>"Cases"</title>
  <header>
    <h1>
      if @me.is_officer { "Cases" } else { "Your cases" }
    </h1>
    if @me.is_officer {
      <a class="button primary" href="/new-case"><Icon name={icons.plus}/>"Open a case"</a>
    }
  </header>
  if not @rows.is_empty() {
    <Totals rows={@rows}/>
    <CaseTable rows={@rows}/>
  } else if @me.is_officer {
    <p class="empty">"No cases yet. Add a provider, and then open the first."</p>
  } else {
    <p class="empty">
      "You have no cases. One will appear here when an officer opens it for your email address."
    </p>
  }
}

view Totals(rows: List<Row>) {
  live open = rows.filter(row => row.stage is :collecting | :ruling)

  <dl class="stats">
    <div><dt>"Waiting for you"</dt><dd>"{rows.count(row => row.is_my_turn)}"</dd></div>
    <div><dt>"Open cases"</dt><dd>"{@open.size}"</dd></div>
    <div>
      <dt>"Gap between accounts"</dt>
      <dd>{money(@open.sum(row => (row.by_customer - row.by_provider).abs()))}</dd>
    </div>
    <div><dt>"Awarded"</dt><dd>{money(rows.sum(row => row.award else 0))}</dd></div>
  </dl>
}

view CaseTable(rows: List<Row>) {
  live stages = Stage.all.map(it => FilterOption { value: it.name, label: stage_label(it) })
  live columns = [
    data_table.column("subject", "Case", cell_class: "wrap", also_shows: ["id", "customer"]),
    data_table.column("provider", "Provider", filter: true),
    data_table.column("officer", "Officer", filter: true, hidden: true),
    data_table.column("stage", "Stage", options: @stages),
    data_table.column("due", "Accounts due", hidden: true),
    data_table.column("by_customer", "Customer says"),
    data_table.column("by_provider", "Provider says"),
    data_table.column("award", "Award"),
  ]
  live table = data_table.table(rows, row => row.id, @columns)

  <DataTable table={@table} label="Cases">
    view cell(row, field) {
      match field {
        "subject" => <div class="case-cell">
          <a class="row-link" href="/cases/{row.id}">{row.subject}</a>
          <small class="muted">"{row.customer} · {row.id}"</small>
        </div>
        "stage" => <div class="case-cell">
          <StageBadge stage={row.stage}/>
          if row.is_my_turn { <small class="status warning">"Your turn"</small> }
        </div>
        "by_customer" => "{money(row.by_customer)}"
        "by_provider" => "{money(row.by_provider)}"
        "award" => if row.award is some(amount) { <strong>{money(amount)}</strong> } else { "–" }
        else => "{@table.cell_text(row, field)}"
      }
    }
  </DataTable>
}
