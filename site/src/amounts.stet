// The amounts at the top of a case, each with the time that it's worked out from.
import ../../src/case_file { CaseFile, Figures }
import ./words { money, total_time }

pub view Amounts(file: CaseFile) {
  <div class="amounts">
    for party in [file.customer, file.provider] {
      <div class="card amount-card of-{party.side.name}">
        <h2>"Owed under the {party.side.name}'s account"</h2>
        <p class="amount">{money(party.figures.amount)}</p>
        <Working figures={party.figures}/>
      </div>
    }
    <div class="card amount-card of-award"><Award file={file}/></div>
  </div>
}

view Award(file: CaseFile) {
  if file.stage is :dismissed {
    <h2>"Award"</h2>
    <p class="amount">"None"</p>
    <small class="muted">"The case was dismissed."</small>
  } else if file.stage is :collecting {
    <h2>"Award"</h2>
    <p class="amount muted">"Not yet"</p>
    <small class="muted">
      "The officer rules once both accounts are in. Until then, these amounts can change."
    </small>
  } else if file.is_fully_ruled {
    <h2>
      if file.stage is :decided { "Final award" } else { "Award, as ruled" }
    </h2>
    <p class="amount">{money(file.award.amount)}</p>
    <Working figures={file.award}/>
  } else {
    (ruled, all) = (file.questions.count(it => it.ruling is not none), file.questions.size)
    <h2>"Range of the award"</h2>
    <p class="amount">"{money(file.least_award)} – {money(file.award.amount)}"</p>
    <progress aria-label="Rulings made" value={ruled} max={all}></progress>
    <small class="muted">"{ruled} of {all.with_noun("ruling", "rulings")} made"</small>
  }
}

view Working(figures: Figures) {
  <dl class="working">
    <div><dt>"Down"</dt><dd>{total_time(figures.grace + figures.paused + figures.paid)}</dd></div>
    <div><dt>"− Grace"</dt><dd>{total_time(figures.grace)}</dd></div>
    <div><dt>"− Paused"</dt><dd>{total_time(figures.paused)}</dd></div>
    <div><dt>"= Payable"</dt><dd><strong>{total_time(figures.paid)}</strong></dd></div>
  </dl>
}
