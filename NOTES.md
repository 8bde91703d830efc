# Notes

## Open questions
- **What does "most specific" mean?** Taken to mean that one route's paths are a strict subset of
  the other's. So `/users/me/{tab}` and `/users/{name}/posts` tie, and the second to be added is
  refused. Letting the leftmost fixed segment win would accept both, and silently hide one of them
  at `/users/me/posts`.
- **Should a GET route answer HEAD?** Taken as no. Methods are compared exactly, and a caller that
  wants this can look again with GET.
- **Should a route with optional endings be compared as a whole?** Taken as no, so each choice of
  endings competes by itself. `/posts` then ties with `/posts[/{page:int}]`, though it takes fewer
  paths. And `[/{x}[/{more:rest}]]` takes every request from `/{all:rest}`, with no warning.
- **Should a name that isn't UTF-8 be refused, and not abort the daemon?** It aborts, as a pattern
  does. So a daemon that passes a query's keys to `link` can be killed by `?%FF=1`, unless it uses
  `routes_TRY`. A refusal needs names to be bytes, which changes their type for every C caller.
- **Should a value be able to hold `../` or a line break?** Taken as yes, since they may be data.
  `/files/..%2F..%2Fsecret` gives the one segment `../../secret`, which the handler has to check.
  Refusing such paths would protect a careless handler, and rule those values out for all routes.
- **Should a UUID have one spelling, as an int does?** Taken as no. So a request in capitals gets
  past a fixed route for one UUID in lower case, and reaches `/{id:uuid}`.
- **Should a link try a longer ending when its path would go to another route?** Taken as no. With
  `/u/{who}[/]` and `/u/me`, the link for `me` is refused, though `/u/me/` would match back.
- **Should routes be refused once a link has been built?** Taken as no. So a link that was built for
  `/u/{who}` with `me` goes elsewhere once `/u/me` is added.
- **Should a third route settle a tie?** Taken as no, since the order of adding would then decide
  what's accepted. `/u/me/{tab}` and `/u/{who}/posts` tie even if there's a `/u/me/posts`.

## Rules that must always hold
1. A request goes to the most specific route that fits it, whatever order the routes were added in.
2. Two routes that tie are never both accepted. The refusal shows a path that fits both, and leaves
   the router as it was.
3. A link that is built matches back to the same route and values. Otherwise it is refused.
4. An escaped slash never splits a segment.
5. When only the method is wrong, I am told exactly the methods that would have worked.
6. No request, and no value for a link, can crash my daemon.

## Other rules
- The method is chosen before specificity, so `DELETE /users/me` goes to `DELETE /users/{who}` even
  if there's a `GET /users/me`.
- If a route ties with several, the refusal names the one that was added first. If one call has
  several ties, it shows the one whose earlier route was added first.
- A route's method has to be an HTTP token. There's no route for "any method".
- The methods that would have worked are in ASCII order, each once.
- Names are unique in a router, and handler numbers needn't be.
- A parameter is a whole segment. Its name has ASCII letters, digits and underscores, and is unique
  in its pattern, including any prefix.
- A range has at least two numbers.
- A prefix has no trailing slash, rest or optional ending. `/` mounts a group at the root.
- A trailing slash gives a rest an empty last segment. A `+` in a path is a plus.
- A link escapes all but ASCII letters, digits and `- . _ ~`.
