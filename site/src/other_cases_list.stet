// Tells of the other cases about the same phone number, and of any time that they've paid for.
import icons { Icon }
import ../../src/other_cases { OtherCase }
import ./words { StageBadge, duration, money }

pub view OtherCasesList(others: List<OtherCase>) {
  if others.is_empty() { return }

  <div class="card other-cases screen-only">
    <h2>"Other cases about this phone number"</h2>
    <ul class="list">
      for other in others { <Row other={other}/> }
    </ul>
  </div>
}

view Row(other: OtherCase) {
  <li>
    <div class="which">
      <a class="typed" href="/cases/{other.id}">{other.subject}</a>
      <small>{other.id}</small>
    </div>
    <span class="row">
      <StageBadge stage={other.stage}/>
      if other.award is some(amount) { <strong>"{money(amount)} awarded"</strong> }
    </span>
    if other.minutes_paid > 0 {
      <p class="alert warning">
        <Icon name={icons.triangle_alert}/>
        "Case {other.id} paid for {duration(other.minutes_paid)} of the outages reported here."
      </p>
    }
  </li>
}
