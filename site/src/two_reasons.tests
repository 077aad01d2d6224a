fn opened_with(own: Str) -> TwoReasons { TwoReasons { beside: "Log.", own } }

fn TwoReasons.after_typing(self, text: Str) -> TwoReasons {
  TwoReasons { ..self, own: text, typing: @typing_next(text) }
}

fn TwoReasons.outcome(self) -> (Text, Bool) { (@shown(), @keeps_beside()) }

test "the form shows the reason beside the dispute until something is typed over it" {
  expect opened_with("").outcome() == ("Log.", false)
  expect opened_with("").after_typing("").outcome() == ("", false)
  expect opened_with("").after_typing("").after_typing("Report.").outcome() == ("Report.", false)
}

test "a reason from an earlier visit to the form keeps the other, unless it has all of that" {
  expect opened_with("Report.").outcome() == ("Report.", true)
  expect opened_with("Report.").after_typing("").outcome() == ("", true)
  expect opened_with("Report.").after_typing("Report. Log.").outcome() == ("Report. Log.", false)
  expect TwoReasons { beside: " ", own: "Report." }.outcome() == ("Report.", false)
}

test "discarding the form's draft brings back the reason beside the dispute" {
  discarded = TwoReasons { ..opened_with("").after_typing("Report."), own: "" }
  expect discarded.outcome() == ("Log.", false)
}

test "a refused save takes back only a copy, and nothing that was typed before it or during it" {
  (untouched, sent) = (opened_with(""), opened_with("Log."))
  expect sent.is_stray_copy(untouched) and not sent.is_stray_copy(sent)
  expect not sent.after_typing("Log. More.").is_stray_copy(untouched)
}
