// Keeps what a caller wrote from breaking the line of a log that a message goes to.

pub spec fn has_no_controls(message: [u8]) -> Bool {
  every c in message { c is not 0..=31 | 127 }
}
