import ./shape { fits }

fn matches(pattern: Str, target: Str) -> Bool {
  segments = path.decode(target)
  parse(pattern).any(shape => fits(shape, path.Dotless(segments)))
}

test "fixed segments match exactly, once both sides are decoded" {
  expect matches("/", "/") and not matches("/", "/a")
  expect matches("/a/b", each("/a/b", "/%61/b"))
  expect not matches("/a/b", each("/", "/a", "/a/b/", "/a/b/c", "/A/b", "/a%2Fb"))
  expect matches("/a/", "/a/") and not matches("/a/", "/a")
  expect matches("/a%2Fb", "/a%2fb") and not matches("/a%2Fb", "/a/b")
  expect matches("/%7Bcafé%7D", "/%7Bcaf%C3%A9%7D")
}

test "text is one segment that isn't empty" {
  pattern = each(`/a/{x}`, `/a/{x:text}`)
  expect matches(pattern, each("/a/b", "/a/7", "/a/b%2Fc"))
  expect not matches(pattern, each("/a", "/a/", "/a/b/c"))
}

test "an int has 64 bits and one spelling" {
  expect matches(`/{n:int}`, each("/0", "/-7", "/%37", "/9223372036854775807"))
  expect matches(`/{n:int}`, "/-9223372036854775808")
  expect not matches(`/{n:int}`, each("/9223372036854775808", "/-9223372036854775809"))
  expect not matches(`/{n:int}`, each("/07", "/+7", "/-0", "/-", "/7x", "/1.0", "/1_0", "/%207"))
}

test "a range includes both of its ends" {
  number = each(-3..15)
  expect matches(`/{n:1..12}`, "/{number}") == (1 <= number <= 12)
  expect matches(`/{n:0..}`, "/{number}") == (number >= 0)
  expect matches(`/{n:..-2}`, "/{number}") == (number <= -2)
}

test "a uuid has hex digits of either case, in groups of 8, 4, 4, 4 and 12" {
  expect matches(`/{id:uuid}`, "/123e4567-e89b-12d3-A456-426614174000")
  expect not matches(`/{id:uuid}`, "/123e4567-e89b-12d3-a456-42661417400")
  expect not matches(`/{id:uuid}`, "/123e4567-e89b-12d3-a456-4266141740000")
  expect not matches(`/{id:uuid}`, "/123e4567-e89b-12d3-a456-42661417400g")
  expect not matches(`/{id:uuid}`, "/123e4567-e89b-12d3-a4560426614174000")
}

test "each byte of a uuid is checked" {
  layout = "hhhhhhhh-hhhh-hhhh-hhhh-hhhhhhhhhhhh"
  shape = parse(`/{id:uuid}`)[0]
  for at, mark in layout.bytes {
    allowed = if mark == '-' { "-" } else { "0123456789abcdefABCDEF" }
    for byte in 0..256 {
      var segment = copy "123e4567-e89b-12d3-a456-426614174000".bytes
      segment[at] = u8(byte)
      expect fits(shape, path.Dotless([segment])) == allowed.bytes.has(u8(byte))
    }
  }
}

test "a parameter's name has ASCII letters, digits and underscores, in any order" {
  allowed = "abcdefghijklmnopqrstuvwxyzABCDEFGHIJKLMNOPQRSTUVWXYZ0123456789_"
  byte = u8(each(0..256))
  name = each("{Char(byte)}", "{Char(byte)}d", "user{Char(byte)}id", "i{Char(byte)}")
  if allowed.bytes.has(byte) {
    expect parse("/\{{name}:uuid}") == [[:param(name, Slot([], :uuid, []))]]
  } else {
    expect parse("/\{{name}:uuid}") fails _
  }
}

test "a parameter may have fixed text beside it, which is compared once it's decoded" {
  expect matches(`/{x}.mp4`, each("/a.mp4", "/a%2Emp4")) and not matches(`/{x}.mp4`, "/a.MP4")
  expect matches(`/{who}@2x.png`, "/ann@2x.png")
  expect matches(`/.{name}`, "/.git") and not matches(`/.{name}`, "/...")
  expect matches(`/caf%C3%A9-{x}`, "/café-a")
  expect matches(`/%7B{x}%7D`, "/%7Ba%7D")
  expect matches(`/%252F{x}`, "/%252Fa") and not matches(`/%252F{x}`, "/%2Fa")
}

test "what can't be beside a parameter is refused" {
  expect parse(each(`/{a}.{b}`, `/{a}{b}`)) fails :two_params
  expect parse(each(`/{f:rest}.html`, `/a{f:rest}`)) fails :text_beside_rest
  expect parse(
    each(`/{n:int}0`, `/{n:int}%30`, `/v1{x}`, `/%39{id:uuid}`)
  ) fails :digit_beside_param
  expect parse(each(`/a%2F{x}`, `/{x}%00`, `/%C3{x}`, `/%C3{x}%A9`)) fails :bad_text_beside_param
  expect parse(each(`/%{x}`, `/%4{x}a`, `/{x}%zz`)) fails :bad_path(:bad_escape)
  expect parse(`/{id:int}[.json]`) fails :bad_ending
  expect parse(`/a{x}/{x}b`) fails :repeated_name
}

test "any other ASCII character may be beside a parameter" {
  byte = each(0..256)
  pattern = each("/%{byte.hex(2)}\{x}", "/\{x}%{byte.hex(2)}")
  match byte {
    48..=57 => expect parse(pattern) fails :digit_beside_param
    0 | 47 | 128..=255 => expect parse(pattern) fails :bad_text_beside_param
    else => expect matches(pattern, pattern.replace(`{x}`, "a"))
  }
}

test "a rest is one or more segments" {
  expect matches(`/a/{file:rest}`, each("/a/", "/a/b", "/a/b/c/"))
  expect not matches(`/a/{file:rest}`, each("/a", "/b/c"))
}

test "each optional ending adds a shape" {
  expect parse(`/a[/{b}/c[/{d:int}]]`)
    == parse("/a") + parse(`/a/{b}/c`) + parse(`/a/{b}/c/{d:int}`)
  expect parse("/a[/]") == parse("/a") + parse("/a/")
  expect parse(`[/{all:rest}]`) == parse("/") + parse(`/{all:rest}`)
}

test "a malformed ending is refused" {
  expect parse(each("/a[/b", "/a/b]", "/a[/b]/c", "/a[/b][/c]", "/a[/b]]")) fails :bad_ending
  expect parse(each("/a[]", "/a[.json]", "/a[[/b]]")) fails :bad_ending
  expect parse(each("[/]", "/[/a]", "/a/[/b]", "/a[/[/b]]")) fails :bad_path(:doubled_slash)
  expect parse(`/{a}[/{a}]`) fails :repeated_name
  expect parse(`/{a:rest}[/b]`) fails :rest_not_last
}

test "a zero byte is refused for the same reason whether it's raw or escaped" {
  zero = each("\u{0}", "%00")
  expect parse("/a{zero}") fails :bad_path(:zero_byte)
  expect parse("/\{x}{zero}") fails :bad_text_beside_param
  expect parse("/\{x{zero}}") fails :bad_name
}

test "a malformed pattern is refused" {
  expect parse(each("", "a")) fails :bad_path(:no_leading_slash)
  expect parse(each("//", "/a//b")) fails :bad_path(:doubled_slash)
  expect parse("/a/..") fails :bad_path(:dot_segment)
  expect parse("/100%") fails :bad_path(:bad_escape)
  expect parse(
    each(`/{a`, `/a}`, `/{a}}`, `/}{a}`, `/{a}{`, `/{a}?`, "/a?b", "/a#b")
  ) fails :stray_mark
  expect parse(each(`/{}`, `/{:int}`, `/{a%20b}`)) fails :bad_name
  expect parse(`/{a b}`) fails :raw_blank
  expect parse(`/{a}/{a:int}`) fails :repeated_name
  expect parse(each(`/{a:}`, `/{a:float}`)) fails :unknown_type
  expect parse(each(`/{a:2..1}`, `/{a:1..1}`, `/{a:x..y}`)) fails :bad_range
  expect parse(`/{a:0..9223372036854775808}`) fails :bad_range
  expect parse(each(`/{a:rest}/b`, `/{a:rest}/`)) fails :rest_not_last
}
