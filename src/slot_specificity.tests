import ./pattern

fn slot(segment: Str) -> Slot {
  [[:param(_, only)]] = pattern.parse("/{segment}") else panic("it's one parameter")
  only
}

type Relation = narrower | same | wider | neither

fn compare(a: Str, b: Str) -> Relation {
  match (covers(slot(b), slot(a)), covers(slot(a), slot(b))) {
    (true, false) => :narrower
    (true, true) => :same
    (false, true) => :wider
    (false, false) => :neither
  }
}

test compare {
  `{n:int}.csv`, `{x}.csv`       => :narrower
  `{x}.csv`, `{x}`               => :narrower
  `{x}.csv`, `{x:rest}`          => :narrower
  `{x}.tar.gz`, `{x}.gz`         => :narrower
  `img-{id:uuid}.png`, `img{x}g` => :narrower
  `@{x}`, `{x}.html`             => :neither
  `a{x}`, `{id:uuid}`            => :neither

  // A minus sign may be fixed text, or part of the number.
  `p-{n:1..9}`, `p{n:-9..-1}`    => :same
  `p-{n:1..}`, `p{n:..-1}`       => :narrower
  `p-{n:0..9}`, `p{n:int}`       => :neither
  `{n:..-1}`, `-{x}`             => :narrower
  `{n:..0}`, `-{x}`              => :neither
  `a-{n:-5..5}`, `{x}-5`         => :neither

  // A number may be part of a UUID.
  `aaaaaaaa-aaaa-aaaa-aaaa-aaaaaaaaaa{n:10..99}`, `{id:uuid}` => :narrower
  `aaaaaaaa-aaaa-aaaa-aaaa-aaaaaaaaaa{n:10..100}`, `{id:uuid}` => :neither
  `aaaaaaaa-aaaa-aaaa-aaaa{n:-999..-100}aaaaaaaaa`, `{id:uuid}` => :narrower

  // Dots may become a piece of the wider one's value, unless that makes the path bad.
  `v.{x}`, `v{x}`                => :neither
  `{x}...gz`, `{x}.gz`           => :neither
  `v...{x}`, `v{x}`              => :narrower
  `v.{n:int}`, `v{x}`            => :narrower
  `.{x}`, `{x}`                  => :narrower
  `..{x}..`, `.{x}.`             => :narrower
  `...{x}`, `..{x}`              => :neither
}

fn shared(a: Str, b: Str) -> Text? {
  found = shared_segment(slot(a), slot(b))
  expect overlap(slot(a), slot(b)) == (found is not none)
  expect overlap(slot(b), slot(a)) == (found is not none)
  (try found).utf8_lossy()
}

test shared {
  `@{x}`, `{x}.html`           => "@x.html"
  `ab{x}`, `{x}ba`             => "abxba"
  `a{x}`, `b{x}`               => none
  `{x}.gz`, `{x}.zip`          => none

  // The two numbers have the same digits.
  `v{n:1..3}`, `v{n:3..9}`     => "v3"
  `v{n:1..3}`, `v{n:4..9}`     => none
  `p-{n:0..9}`, `p{n:-20..-5}` => "p-5"
  `p-{n:-5..0}`, `p{n:int}`    => none
  `{n:-5..5}`, `-{x}`          => "-5"

  // A number is in the other's fixed text.
  `v1.{n:0..}`, `v{n:0..}.0`   => "v1.0"
  `{n:int}.csv`, `-42.{x}`     => "-42.csv"
  `{n:int}.csv`, `042.{x}`     => none
  `a-{n:1..99}`, `{x}-42`      => "a-42"
  `a{n:-99..99}`, `{x}-42`     => "a-42"
  `v{n:int}`, `{x}.html`       => none

  // The value that's left would be empty, or dots.
  `{n:int}.a`, `7.{x}a`        => none
  `{n:int}..a`, `7.{x}a`       => none
  `{n:int}....a`, `7.{x}a`     => "7....a"
}

test "a UUID is shared with fixed text that's laid out like one" {
  expect shared(`a{x}`, `{id:uuid}`) == "a1111111-1111-1111-1111-111111111111"
  expect shared(`g{x}`, `{id:uuid}`) is none
  expect shared(`a{id:uuid}`, `{id:uuid}a`) is none

  start = "aaaaaaaa-aaaa-aaaa-aaaa"
  expect shared(`{id:uuid}`, start + `-{n:int}a`) == start + "-11111111111a"
  expect shared(`{id:uuid}`, start + `-{n:..9999999999}a`) is none
  expect shared(`{id:uuid}`, start + `{n:..-999}aaaaaaaaa`) == start + "-999aaaaaaaaa"

  // Each UUID is in the other's fixed text.
  uuid = start + "-aaaaaaaaaaaa"
  expect shared(uuid + `.{id:uuid}`, `{id:uuid}.` + uuid) == "{uuid}.{uuid}"
}
