import ./path
import ./pattern
import ./shape { Step }

fn parse(written: Str) -> List<Step> { pattern.parse(written)[0] }

fn tie(a: Str, b: Str) -> Text? {
  if not ties(parse(a), parse(b)) { return none }
  path.encode(shared_path(parse(a), parse(b)))
}

test "each of these patterns is more specific than those after it" {
  patterns = [
    "/a/7",
    `/a/{n:1..12}`,
    `/a/{n:0..}`,
    `/a/{n:int}`,
    `/a/{x}`,
    `/a/{r:rest}`,
    `/{x}/{r:rest}`,
    `/{r:rest}`,
  ]
  first = each(0..patterns.size)
  second = each(0..patterns.size)
  expect covers(parse(patterns[second]), parse(patterns[first])) == (first <= second)
  expect ties(parse(patterns[first]), parse(patterns[second])) == (first == second)
}

test tie {
  "/", "/"                                 => "/"
  "/a%2fb/", "/%61%2Fb/"                   => "/a%2Fb/"
  `/{a}`, `/{b}`                           => "/x"
  `/users/me/{tab}`, `/users/{who}/posts`  => "/users/me/posts"
  `/{n:1..12}`, `/{n:12..20}`              => "/12"
  `/{n:..-5}`, `/{n:-9..}`                 => "/-5"
  `/{n:int}/{x}`, `/{x}/{id:uuid}`         => "/1/00000000-0000-0000-0000-000000000000"
  `/static/{r:rest}`, `/{x}/about/{n:5..}` => "/static/about/5"
  `/{x}/b/{r:rest}`, `/a/{r:rest}`         => "/a/b/x"
  `/{x}/`, `/a/{r:rest}`                   => "/a/"
  `/{n:1..12}`, `/{n:13..20}`              => none
  `/{n:int}/{x}`, `/{id:uuid}/a`           => none
  `/07/{x}`, `/{n:int}/a`                  => none
  `/{x}/`, `/a/{x}`                        => none
  `/{x}`, `/a/{r:rest}`                    => none
}
