// How much time a side is given before its account can be closed.
import calls { CallError }
import server/scenarios { checkpoint, wait }
import ./account { mail_to }
import ./desk { disputed_desk, march, new_desk, wait_until }
import ./main { play }

with scenarios

fn is_too_soon(refusal: CallError) -> Bool {
  refusal.field == "due" and refusal.message == "Choose a day that's at least 7 days from today."
}

test "a case is opened with seven days' notice, by the calendar where the line is" {
  play(() => {
    desk = new_desk()
    wait(each(0h, 19h))  // Then it's March 2 in UTC, but 23:00 on March 1 in New York.
    expect desk.another_case(due: march(7)) fails e and is_too_soon(e)
    expect desk.another_case(due: march(8)).file().particulars.due == march(8)
  })
}

test "a due date is brought forward only with seven days' notice, and both sides are mailed it" {
  play(() => {
    desk = new_desk().another_case(due: march(20))
    for day in [1, 7] {
      expect desk.amend(it => it.due = march(day)) fails e and is_too_soon(e)
    }

    wait(1m)
    since = checkpoint()
    desk.amend(it => it.due = march(8))
    wait(1m)
    for name in ["ann", "pat"] {
      expect mail_to(name, since).map(it => it.contains("due by March 8, 2027")) == [true]
    }
  })
}

test "with less than seven days left, a due date can still stay or be put back" {
  play(() => {
    desk = new_desk()
    wait_until(march(7))
    desk.amend(it => it.subject = "Still no tone")
    desk.amend(it => it.due = march(9))

    wait_until(march(12))
    expect desk.amend(it => it.due = march(11)) fails e
      and e.message == "That day has already passed."
    desk.amend(it => it.due = march(12))
  })
}

test "an account is reopened only with seven days' notice, and can't be closed until that ends" {
  play(() => {
    desk = disputed_desk()
    before = desk.file()
    expect desk.reopen(:provider, due: march(7)) fails e and is_too_soon(e)
    expect desk.file() == before

    desk.reopen(:provider, due: march(8))
    wait_until(march(8))
    expect desk.close(:provider) fails e and e.message == "They have until the end of the due date."
    wait_until(march(9))
    desk.close(:provider)
  })
}

test "a reopening needs seven days' notice even if it keeps the due date" {
  play(() => {
    desk = disputed_desk()
    wait_until(march(2))
    expect desk.reopen(:customer, due: march(8)) fails e and is_too_soon(e)
  })
}
