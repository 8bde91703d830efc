# Notes

## Open questions
- Does rule 9 cover a pattern's own fixed text? It's taken not to. Each route that's tried still
  compares its own fixed text, so thousands of routes that share kilobytes of it would each pay for
  that. A longer request can't add to it.

## Rules that must always hold
1. A request goes to the most specific route of its method that fits it, whatever order the routes
   were added in. Only a HEAD request can go to another method's route, by rule 8.
2. Routes are refused as a tie exactly when they share a path and neither is more specific. The
   refusal shows a good path that fits both, and leaves the router as it was.
3. A link is built exactly when its shortest path matches back to the same route and values.
   Otherwise it is refused, for a reason that's true.
4. No value in a match has `.` or `..` as a whole piece between its slashes or its ends, and an
   escaped slash never splits a segment.
5. When only the method is wrong, I am told exactly the methods that would have worked.
6. No request, and nothing that I pass for a link, whether a name or a value, can crash my daemon.
7. In a match, the text before a parameter, its value and the text after it make up exactly the
   decoded segment, and the value is one that the parameter would take as a whole segment.
8. A HEAD request that no HEAD route fits is found exactly when GET is found for that path, and has
   the same match.
9. A request's length and the number of routes that are tried never multiply in the time to answer
   it, or to build a link.
10. No message from the library has an ASCII control character, whatever I passed.
11. Finding a route and building a link never need random bytes, on any thread.

## Other rules
- A route is more specific only if its paths are a strict subset of the other's. The leftmost fixed
  segment doesn't win, so `/users/me/{tab}` and `/users/{name}/posts` tie.
- Longer fixed text doesn't win for that reason alone. If all that it adds on one side is `.` or
  `..`, as `/v.{x}` does to `/v{x}`, the two tie, since only the first takes `/v.%2Fa`. But `/.{x}`
  beats `/{x}`, since `/.%2Fa` is a bad path.
- A third route doesn't settle a tie. Those two tie even if there's a `/users/me/posts`.
- Each choice of a route's endings competes by itself. So `/posts` ties with `/posts[/{page:int}]`,
  and `[/{x}[/{more:rest}]]` takes every request from `/{all:rest}`, with no warning.
- Methods are compared exactly. So `head` gets no GET route, and HEAD gets no `get` route.
- Any HEAD route that fits a HEAD request beats every GET route, and the two methods never tie. A
  HEAD route doesn't answer GET.
- The method is chosen before specificity, so `DELETE /users/me` goes to `DELETE /users/{who}` even
  if there's a `GET /users/me`.
- If a route ties with several, the refusal names the one that was added first. If one call has
  several ties, it shows the one whose earlier route was added first.
- A route's method has to be an HTTP token. There's no route for "any method".
- The methods that would have worked are in ASCII order, each once. By rules 5 and 8, HEAD is among
  them whenever GET is.
- Names are unique in a router, and handler numbers needn't be.
- A parameter's name has ASCII letters, digits and underscores, and is unique in its pattern,
  including any prefix.
- A raw space or control character, other than a zero byte, is reported before anything else that's
  wrong with a pattern or a prefix, even where escaping it wouldn't help, as in `/{a b}`.
- A range has at least two numbers.
- A prefix has no trailing slash, rest or optional ending. `/` mounts a group at the root.
- A trailing slash gives a rest an empty last segment. A `+` in a path is a plus.
- The path that a tie shows is escaped as a link is.
- A link's text with `.` or `..` as a whole piece is a bad value if its parameter has fixed text
  beside it, and a bad path if the parameter is a whole segment.
- A link never tries a longer ending. With `/u/{who}[/]` and `/u/me`, the link for `me` is refused,
  though `/u/me/` would match back.
- A link is matched back under its route's own method, so a HEAD route never shadows a GET route's
  link. A GET route shadows a HEAD route's link only if no HEAD route fits the path, as when `GET /`
  takes the link to `HEAD /{all:rest}` with one empty segment.
- Routes may be added after a link was built, and may take its path over.
