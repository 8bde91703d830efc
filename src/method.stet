// Says which methods a route may have.

// No request could have a method that isn't one of HTTP's tokens, and it would spoil an Allow
// header.
pub fn is_token(method: Str) -> Bool {
  claim result == spells_token(method)

  not method.is_empty()
    and method.bytes.all(c => c.is_letter() or c.is_digit() or "!#$%&'*+-.^_`|~".has(c))
}

// As RFC 9110 describes one: visible ASCII characters, none of which is a delimiter.
pub spec fn spells_token(method: [u8]) -> Bool {
  method.size > 0 and every c in method {
    0x21 <= c <= 0x7e and c is not '"' | '(' | ')' | ',' | '/' | ':'..='@' | '['..=']' | '{' | '}'
  }
}
