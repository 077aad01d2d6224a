// When two phone numbers are the same.
import unicode

// Numbers are the same if this is. It's none for one with no digits, which matches nothing.
pub fn digits_of(line: Str) -> Text? {
  digits = line.chars.list().filter_map(c => unicode.digit_value(c))
  if digits.is_empty() { none } else { digits.map(digit => "{digit}").join("") }
}

test digits_of {
  "555-0142"         => some("5550142")
  "(555) 0142"       => some("5550142")
  "+1 555.0142 x 07" => some("1555014207")
  "0555 0142"        => some("05550142")
  "５５５－0142"     => some("5550142")
  "٥٥٥ ٠١٤٢"         => some("5550142")
  "unknown"          => none
}
