// The amounts at the top of a case, each with the time that it's worked out from.
import ../../src/case_file { CaseFile, Figures }
import ./words { money, total_time }

pub view Amounts(file: CaseFile) {
  <div class="amounts">
    for party in [file.customer, file.provider] {
      <div class="card amount-card of-{party.side.name}">
        <h2>"Owed under the {party.side.name}'s account"</h2>
        <p class="amount">{money(party.figures.amount)}</p>
        <Working figures={party.figures}/>
      </div>
    }
  </div>
}

view Working(figures: Figures) {
  <dl class="working">
    <div><dt>"Down"</dt><dd>{total_time(figures.grace + figures.paused + figures.paid)}</dd></div>
    <div><dt>"− Grace"</dt><dd>{total_time(figures.grace)}</dd></div>
    <div><dt>"− Paused"</dt><dd>{total_time(figures.paused)}</dd></div>
    <div><dt>"= Paid"</dt><dd><strong>{total_time(figures.paid)}</strong></dd></div>
  </dl>
}
