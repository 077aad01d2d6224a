// A ruling's reason can be typed beside its dispute, or in the form for a ruling in part. This says
// which one the form shows and saves, and when the other is kept. The form's draft holds only what
// was typed there, since a copy of the reason beside the dispute could go out of date.

// Where the reason that the form shows came from.
pub type Origin =
  | beside       // Nothing has been typed in the form.
  | over_beside  // It was typed over the one beside the dispute, since the form was last opened.
  | own

// The last thing that was typed in the form's box since the form was opened.
pub data Typing { text: Text, origin: Origin }

// `own` is what the form's draft holds.
pub data TwoReasons { beside: Text, own: Text, typing: Typing? = none }

// Discard empties the draft and sends no event, so typing only counts while the draft has it.
fn TwoReasons.is_typed(self) -> Bool { @typing?.text == @own }

fn TwoReasons.origin(self) -> Origin {
  if @is_typed() and @typing is some(last) { return last.origin }
  if @own.is_empty() { :beside } else { :own }
}

// The form shows this one, and saves it.
pub fn TwoReasons.shown(self) -> Text {
  if @origin() is :beside { @beside } else { @own }
}

// Whether the one beside the dispute is a second reason. If so, the form offers it too, and saving
// leaves it where it is. Otherwise saving clears it.
pub fn TwoReasons.keeps_beside(self) -> Bool {
  @origin() is not :over_beside and not @beside.is_blank() and not @shown().contains(@beside)
}

pub fn TwoReasons.typing_next(self, text: Str) -> Typing {
  Typing { text, origin: if @origin() is :own { :own } else { :over_beside } }
}

// Saving puts the reason that's shown in the draft. If the save is refused, this says whether the
// draft is left with a mere copy of the one beside the dispute, which then has to be taken out.
pub fn TwoReasons.is_stray_copy(self, at_press: TwoReasons) -> Bool {
  at_press.origin() is :beside and not @is_typed()
}
