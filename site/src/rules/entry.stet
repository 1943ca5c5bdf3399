// What the keypad has typed, which is at most three digits and one decimal place.
import ./length { Length, Metres }

pub fn with_digit(typed: Str, digit: Int) -> Text {
  (whole, tenths) = typed.cut('.')
  is_full = if tenths is some(after_point) { after_point.size >= 1 } else { whole.size >= 3 }
  if is_full { typed } else if typed == "0" { "{digit}" } else { "{typed}{digit}" }
}

pub fn with_point(typed: Str) -> Text {
  if typed.has('.') { typed } else if typed.is_empty() { "0." } else { "{typed}." }
}

pub fn erased(typed: Str) -> Text { typed.first_bytes(max(typed.size - 1, 0)) }

// `key` is the browser's name for a key. This is none if the keypad hasn't got it.
pub fn with_key(typed: Str, key: Str) -> Text? {
  match key {
    "." | "," => with_point(typed)
    "Backspace" => erased(typed)
    else => with_digit(typed, try key.to_int())
  }
}

pub fn metres(typed: Str) -> Metres? { Metres.read(typed.strip_suffix(".") else typed) }

pub fn length_of(typed: Str) -> Length? { Length.of(try metres(typed)) }

expect with_digit("12", 0) == "120" and with_digit("120", 5) == "120" and with_digit("0", 7) == "7"
expect with_digit("120.", 5) == "120.5" and with_digit("1.5", 5) == "1.5"
expect with_point("") == "0." and with_point("4") == "4." and with_point("4.5") == "4.5"
expect erased("4.") == "4" and erased("") == ""
expect length_of("4.") == 4.0 and length_of("999.9") == 999.9
expect length_of("") is none and length_of("0.0") is none and metres("0") == 0.0

test "any length reads back as it was typed, with either decimal mark" (length: Length) {
  var typed = ""
  for key in "{length}".replace(".", each(".", ",")).chars {
    typed = with_key(typed, "{key}") else continue
  }

  expect length_of(typed) == length
}
