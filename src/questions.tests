import server/scenarios
import ./case_file
import ./desk { during, new_desk }
import ./main { play }

// The same notes bear on each of the 101 gaps between the customer's outages.
test "one side's notes don't make a case too large to open" with scenarios {
  play(() => {
    desk = new_desk()
    desk.submit(desk.ann, List.filled_by(100, i => {
      (hour, tens) = ((1 + i / 6).zero_pad(2), i % 6)
      during(:outage, "{hour}:{tens}0", "{hour}:{tens}5")
    }))

    desk.submit(desk.pat, List.filled(100, during(:outage, "00:00", "23:00", "x".repeat(1_000))))
    expect desk.file().questions.size == 101
    expect desk.olga.post_call(Server.case_file.get(desk.id)).body.size < 1_000_000
  })
}
