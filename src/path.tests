import ../tests/helpers { contains_dots }

fn decoded(target: Str) -> List<Text> { decode(target).map(segment => segment.utf8_lossy()) }

test "a path is split at its slashes" {
  expect decoded("/").is_empty()
  expect decoded("/users/ann") == ["users", "ann"]
  expect decoded("/users/") == ["users", ""]
}

test "escapes are decoded once, and a plus is a plus" {
  expect decoded("/caf%C3%a9/a%20b+c") == ["café", "a b+c"]
  expect decoded("/%252F/%252e") == ["%2F", "%2e"]
}

test "an escaped slash never splits a segment" {
  expect decoded("/a%2Fb/c%2f%2F") == ["a/b", "c//"]
}

test "a query or a fragment is ignored, unless its mark is escaped" {
  expect decoded("/a?next=/b/../%zz") == ["a"]
  expect decoded("/#top").is_empty()
  expect decoded("/a%3Fb%23c") == ["a?b#c"]
}

test "a path that others would read differently is refused" {
  expect decode(each("", "*", "a/b", "?/a", "http://example.com/")) fails :no_leading_slash
  expect decode(each("/%", "/a%2", "/%zz", "/%2/f")) fails :bad_escape
  expect decode(each("//", "//a", "/a//b", "/a//")) fails :doubled_slash
  expect decode(each("/.", "/a/../b", "/%2e%2E", "/.%2e/")) fails :dot_segment
  expect decode("/a%00.png") fails :zero_byte
  expect decode(['/', 'a', 0]) fails :zero_byte
  expect decode(each("/%C0%AF", "/%FF", "/%C3/%A9")) fails :not_utf8
  expect decode(['/', 0xff]) fails :not_utf8
}

test "any other ASCII character stands for itself" {
  byte = u8(each(1..128))
  if byte is '/' | '%' | '?' | '#' { return }
  expect decode(['/', 'a', byte, 'b']) == [['a', byte, 'b']]
}

test "dots are ordinary inside a longer segment" {
  expect decoded("/.../.well-known/a..b") == ["...", ".well-known", "a..b"]
}

test "encoding escapes all that could be misread" {
  expect encode([]) == "/"
  expect encode([copy "a/b?#% <\"é".bytes, []]) == "/a%2Fb%3F%23%25%20%3C%22%C3%A9/"
}

test "encoding keeps just letters, digits and - . _ ~ @ :" {
  kept = "abcdefghijklmnopqrstuvwxyzABCDEFGHIJKLMNOPQRSTUVWXYZ0123456789-._~@:"
  byte = u8(each(0..256))
  written = if kept.bytes.has(byte) { "{Char(byte)}" } else { "%{Int(byte).hex(2).upper_ascii()}" }
  expect encode([[byte]]) == "/{written}"
}

test "encoded segments decode to themselves" (texts: List<Text>) {
  segments = texts
    .filter(text => not (text.is_empty() or text.has(0) or contains_dots(text)))
    .map(text => copy text.bytes)
  expect decode(encode(segments)) == segments
}
