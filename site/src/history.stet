// What has happened in a case, with the latest first.
import locale
import zone { Zone }
import ../../share/dispute { Ruling }
import ../../share/record { Happening, Particulars }
import ../../src/case_file { CaseFile }
import ./clocks { date_and_time, zone_of }
import ./words { extent, lapse_text, money, period, terms_text, verdict }

pub view History(file: CaseFile) {
  live zone = zone_of(file)
  var now = Clock.now()

  task keep_up {
    loop {
      await sleep(1m)
      @now = Clock.now()
    }
  }

  <ol class="list history">
    for i, happened in file.history.reversed() key file.history.size - i {
      <li>
        <div>
          <p class="typed">
            <strong>{happened.by}</strong>" {describe(happened.what, @zone)}"
          </p>
          <small>{date_and_time(@zone.to_local(happened.at))}</small>
        </div>
        // The device's clock may be behind the server's.
        <span class="muted wide-only screen-only">
          {locale.relative_time(min(happened.at, @now), @now)}
        </span>
      </li>
    }
  </ol>
}

fn describe(what: Happening, zone: Zone) -> Text {
  match what {
    :opened(particulars) => "opened the case: {summary(particulars)}"
    :amended(particulars) => "amended the case: {summary(particulars)}"
    :submitted(side) => "submitted the {side.name}'s account."
    :closed(side) => "closed the {side.name}'s account, which was late."
    :closed_locked_out(side) =>
      "closed the {side.name}'s account, which was late. Nobody on that side could sign in."
    :reopened(side, why, due) =>
      "reopened the {side.name}'s account until {locale.date(due)}. {why}"
    :ruled(ruling) =>
      "ruled on {period(ruling.dispute.span, zone)}: {finding(ruling, zone)}. {ruling.reason}"
    :lapsed(ruling, why) => "The ruling on {period(ruling.dispute.span, zone)} ({verdict(ruling)}) lapsed, since {lapse_text(why)}."
    :agent_changed(:added, name) => "added {name} as an agent of the provider."
    :agent_changed(:removed, name) => "removed {name} as an agent of the provider."
    :agent_changed(:withdrawn, name) =>
      "withdrew the invitation of {name}, an agent of the provider."
    :gave_time(until) => "gave the provider until {locale.date(until)}, since its agent is new."
    :took_over => "took over as the case's officer."
    :decided(:awarded(amount)) => "decided the case, and awarded {money(amount)}."
    :decided(:dismissed) => "dismissed the case."
  }
}

fn finding(ruling: Ruling, zone: Zone) -> Text {
  if not ruling.is_in_part() { return verdict(ruling) }
  "{verdict(ruling)}. {extent(ruling)}: {ruling.stretches.map(it => period(it, zone)).join("; ")}"
}

fn summary(particulars: Particulars) -> Text {
  Particulars { subject, line, terms, due } = particulars
  "“{subject}”, on {line}, at {terms_text(terms)}. Accounts are due by {locale.date(due)}."
}
