import server/scenarios { Checkpoint, checkpoint, wait }
import ../share/record { Particulars }
import ./account { mail_to }
import ./desk { decided_desk, disputed_desk, during, march, new_desk, wait_until }
import ./main { play }

with scenarios

fn notices_to(name: Str, since: Checkpoint) -> List<Text> {
  mail_to(name, since).filter(body => body.contains("/cases/"))
}

test "the sides hear that a case is open and decided, and the officer that it's ready" {
  play(() => {
    (since, desk) = (checkpoint(), decided_desk())
    wait(1m)
    for name in ["ann", "pat"] {
      heard = notices_to(name, since)
      expect heard.size == 2 and heard.any(it => it.contains("has been decided"))
      expect heard.any(
        it => it.contains("has been opened, and needs your account by March 8, 2027.")
      )
      expect heard.all(it => it.contains("https://app.example/cases/{desk.id}"))
    }

    expect notices_to("olga", since).map(it => it.contains("ready for your rulings")) == [true]
  })
}

test "only the side whose account is closed hears of it, even if that's the last one in" {
  play(() => {
    desk = new_desk()
    desk.submit(desk.ann, [during(:outage, "08:00", "12:00")])
    wait_until(march(9))
    since = checkpoint()
    desk.close(:provider)
    wait(1m)
    expect mail_to("pat", since).map(it => it.lines()[0])
      == ["Phone outage case {desk.id} is going on with your account as it stood."]
    expect mail_to("ann", since).is_empty() and mail_to("olga", since).is_empty()
  })
}

test "only the side whose account is reopened hears of it" {
  play(() => {
    desk = disputed_desk()
    wait(1m)
    since = checkpoint()
    desk.reopen(:provider, due: march(9))
    wait(1m)
    expect notices_to("pat", since).map(it => it.contains("again by March 9, 2027.")) == [true]
    expect notices_to("ann", since).is_empty()
  })
}

test "the mail about an amendment gives the due date if that has changed" {
  play(() => {
    desk = disputed_desk()
    desk.reopen(:provider, due: march(9))
    wait(1m)
    (since, was) = (checkpoint(), desk.file().particulars)
    (amended, news) = each(
      (Particulars { ..was, line: "555-0199" }, "has been amended."),
      (
        Particulars { ..was, due: march(8) },
        "has been amended, and accounts are now due by March 8, 2027.",
      ),
      (
        Particulars { ..was, due: march(30) },
        "has been amended, and accounts are now due by March 30, 2027.",
      ),
    )
    desk.amend(it => it = amended)
    wait(1m)
    expect notices_to("ann", since).map(it => it.contains(news)) == [true]
  })
}

test "an agent who is the customer in a case is mailed only as its customer" {
  play(() => {
    desk = new_desk()
    wait(1m)
    since = checkpoint()
    own = desk.another_case(customer: "pat")
    wait_until(march(9))
    own.close(:provider)
    wait(1m)
    expect notices_to("pat", since).map(it => it.contains("has been opened")) == [true]
  })
}
