import ./pattern

fn slot(segment: Str) -> Slot {
  (before, some(rest)) = segment.cut('{') else panic("it has a parameter")
  (param, some(after)) = rest.cut('}') else panic("its parameter is closed")
  [[:param(_, bare)]] = pattern.parse("/\{{param}}") else panic("it's one parameter")
  Slot(copy before.bytes, bare.kind, copy after.bytes)
}

type Relation = narrower | same | wider | neither

fn compare(a: Str, b: Str) -> Relation {
  match (covers(slot(b), slot(a)), covers(slot(a), slot(b))) {
    (true, false) => :narrower
    (true, true) => :same
    (false, true) => :wider
    (false, false) => :neither
  }
}

test compare {
  `{n:int}.csv`, `{x}.csv`       => :narrower
  `{x}.csv`, `{x}`               => :narrower
  `{x}.csv`, `{x:rest}`          => :narrower
  `{x}.tar.gz`, `{x}.gz`         => :narrower
  `img-{id:uuid}.png`, `img{x}g` => :narrower
  `@{x}`, `{x}.html`             => :neither
  `a{x}`, `{id:uuid}`            => :neither

  // A minus sign may be fixed text, or part of the number.
  `p-{n:1..9}`, `p{n:-9..-1}`    => :same
  `p-{n:1..}`, `p{n:..-1}`       => :narrower
  `p-{n:0..9}`, `p{n:int}`       => :neither
  `{n:..-1}`, `-{x}`             => :narrower
  `{n:..0}`, `-{x}`              => :neither
  `a-{n:-5..5}`, `{x}-5`         => :neither

  // A number may be part of a UUID.
  `aaaaaaaa-aaaa-aaaa-aaaa-aaaaaaaaaa{n:10..99}`, `{id:uuid}` => :narrower
  `aaaaaaaa-aaaa-aaaa-aaaa-aaaaaaaaaa{n:10..100}`, `{id:uuid}` => :neither
  `aaaaaaaa-aaaa-aaaa-aaaa{n:-999..-100}aaaaaaaaa`, `{id:uuid}` => :narrower

  // Dots may become a piece of the wider one's value, unless that makes the path bad.
  `v.{x}`, `v{x}`                => :neither
  `{x}...gz`, `{x}.gz`           => :neither
  `v...{x}`, `v{x}`              => :narrower
  `v.{n:int}`, `v{x}`            => :narrower
  `.{x}`, `{x}`                  => :narrower
  `..{x}..`, `.{x}.`             => :narrower
  `...{x}`, `..{x}`              => :neither
}
