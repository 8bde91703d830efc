# Notes

## Rules that must always hold
1. A request goes to the most specific route of its method that fits it, whatever order the routes
   were added in. Only a HEAD request can go to another method's route: if no HEAD route fits it, it
   is found exactly when GET is found for that path, and has the same match.
2. Routes are refused as a tie exactly when they share a path and neither is more specific. The
   refusal shows a good path that fits both, and leaves the router as it was.
3. A link is built exactly when its shortest path matches back to the same route and values.
   Otherwise it is refused, for a reason that's true.
4. An escaped slash never splits a segment. In a match, the text before a parameter, its value and
   the text after it make up exactly the decoded segment. The value is one that the parameter would
   take as a whole segment, and no value has `.` or `..` as a whole piece between its slashes or its
   ends.
5. When only the method is wrong, I am told exactly the methods that would have worked.
6. No request, and nothing that I pass for a link, whether a name or a value, can crash my daemon.
7. A request's length and the number of routes that are tried never multiply in the time to answer
   it, or to build a link. This doesn't cover a pattern's own fixed text, which each route that's
   tried may compare.
8. No message from the library has an ASCII control character, whatever I passed.
9. Finding a route and building a link never need random bytes, on any thread.

## Other rules
- Longer fixed text doesn't win for that reason alone. If all that it adds on one side is `.` or
  `..`, as `/v.{x}` does to `/v{x}`, the two tie, since only the first takes `/v.%2Fa`. But `/.{x}`
  beats `/{x}`, since `/.%2Fa` is a bad path.
- A third route doesn't settle a tie. `/users/me/{tab}` and `/users/{name}/posts` tie even if
  there's a `/users/me/posts`.
- A route may lose every request to more specific ones, with no warning, as `/{all:rest}` does to
  `[/{x}[/{more:rest}]]`.
- A route's method has to be an HTTP token, and is compared exactly. There's no route for "any
  method".
- A raw space or control character, other than a zero byte, is reported before anything else that's
  wrong with a pattern or a prefix, even where escaping it wouldn't help, as in `/{a b}`.
- A `+` in a path is a plus.
- The path that a tie shows is escaped as a link is.
- A link's text with `.` or `..` as a whole piece is a bad value if its parameter has fixed text
  beside it, and a bad path if the parameter is a whole segment.
- A HEAD route never shadows a GET route's link. A GET route shadows a HEAD route's link only if no
  HEAD route fits the path, as when `GET /` takes the link to `HEAD /{all:rest}` with one empty
  segment.
