import test_tabs { css }
import server/scenarios
import ./case_file
import ./desk { during, new_desk }
import ./main { play }

// The same notes bear on each of the 101 gaps between the customer's outages.
test "one side's notes don't make a case too large to open" with scenarios {
  play(() => {
    desk = new_desk()
    desk.submit(desk.ann, List.filled_by(100, i => {
      (hour, tens) = ((1 + i / 6).zero_pad(2), i % 6)
      during(:outage, "{hour}:{tens}0", "{hour}:{tens}5")
    }))

    desk.submit(desk.pat, List.filled(100, during(:outage, "00:00", "23:00", "x".repeat(1_000))))
    expect desk.file().questions.size == 101
    expect desk.olga.post_call(Server.case_file.get(desk.id)).body.size < 1_000_000
  })
}

test "a dispute shows each side's first three notes, and counts the rest"
    with scenarios, test_tabs {
  play(() => {
    desk = new_desk()
    desk.submit(desk.ann, List.filled_by(5, i => during(:outage, "08:00", "12:00", "Dead {i}")))
    desk.submit(desk.pat, [
      during(:outage, "08:00", "10:00", "Mended"),
      during(:pause, "09:00", "09:30", "Visit refused"),
    ])
    tab = desk.olga.open_tab("/cases/{desk.id}")
    expect tab.texts(css(".rest > p")) == [
      "Provider: Visit refused",
      "Customer: Dead 0",
      "Customer: Dead 1",
      "Customer: Dead 2",
      "Provider: Mended",
      "The accounts have 2 more notes on this.",
    ]
  })
}
