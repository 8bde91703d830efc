// Keeps what a caller wrote from breaking the line of a log that a message goes to.

pub spec fn has_no_controls(message: [u8]) -> Bool {
  every c in message { c is not 0..=31 | 127 }
}

// Writes each ASCII control character as % and two capital hex digits, and leaves all else alone.
pub fn escape_controls(message: Str) -> Text {
  claim has_no_controls(result)

  var shown = ""
  for c in message.chars {
    if Int(c) is 0..=31 | 127 { shown.add("{c}".percent_encode()) } else { shown.push_char(c) }
  }

  shown
}
