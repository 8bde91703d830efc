test "just the ASCII control characters are escaped" {
  for code in List.filled_by(256, at => at) + [0x2028, 0x10ffff] {
    c = Char.of(u32(code)) else panic("it's a character")
    shown = if code < 32 or code == 127 { "%{code.hex(2).upper_ascii()}" } else { "{c}" }
    expect escape_controls("{c}é %41{c}{c}") == "{shown}é %41{shown}{shown}"
  }
}
