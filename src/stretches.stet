// Turns the stretches that an officer types into those that a ruling saves.
import calls { CallError }
import zone { LocalTime, Zone }
import ../share/dispute { max_stretches }
import ../share/span { Span }
import ../share/timeline { merged }
import ./case_rules
import ./local_time

// It's by the clocks in the case's time zone. `row` only tells the rows of a form apart.
pub data Stretch { key row: Int = 0, start: LocalTime, end: LocalTime }

// Returns an empty list if they cover the whole dispute, since that makes an ordinary ruling.
pub fn saved_form(typed: [Stretch], whole: Span, clocks: Zone) -> List<Span> {
  claim if succeeds { case_rules.are_parts_of(whole, result) }

  if not 1 <= typed.size <= max_stretches {
    fail calls.invalid("Give from 1 to {max_stretches} stretches.")
  }

  var spans = List<Span>()
  for i, stretch in typed { spans.push(stretch.within(whole, clocks, i)) }

  joined = merged(spans).spans
  if joined == [whole] { [] } else { joined }
}

fn Stretch.within(self, whole: Span, clocks: Zone, index: Int) -> Span {
  claim if succeeds { whole.start <= result.start and result.end <= whole.end }

  start = minute_within(whole, @start, clocks, index, "start")
  end = minute_within(whole, @end, clocks, index, "end")
  if end <= start {
    fail refusal(index, "end", "The end has to be after the start.")
  }

  Span { start, end }
}

fn minute_within(whole: Span, typed: LocalTime, clocks: Zone, index: Int, edge: Str) -> Int {
  moment = local_time.moment_at(typed, clocks, edge) catch CallError(it) {
    fail refusal(index, edge, it.message)
  }

  minute = moment.ms() / 60_000
  if minute < whole.start {
    fail refusal(index, edge, "It can't {edge} before the dispute starts.")
  }

  if minute > whole.end {
    fail refusal(index, edge, "It can't {edge} after the dispute ends.")
  }

  minute
}

fn refusal(index: Int, edge: Str, why: Str) -> CallError {
  calls.invalid("Stretch {index + 1}: {why}", field: "stretches[{index}].{edge}")
}
