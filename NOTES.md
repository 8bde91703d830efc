# Notes

## Open questions
- **What does "most specific" mean?** Taken to mean that one route's paths are a strict subset of
  the other's. So `/users/me/{tab}` and `/users/{name}/posts` tie, and the second to be added is
  refused. Letting the leftmost fixed segment win would accept both, and silently hide one of them
  at `/users/me/posts`.
- **Should a GET route answer HEAD?** Taken as no. Methods are compared exactly, and a caller that
  wants this can look again with GET.

## Rules that must always hold
1. A request goes to the most specific route that fits it, whatever order the routes were added in.
2. Two routes that tie are never both accepted. The refusal shows a path that fits both, and leaves
   the router as it was.
3. A link that is built matches back to the same route and values. Otherwise it is refused.
4. An escaped slash never splits a segment.
5. When only the method is wrong, I am told exactly the methods that would have worked.
6. No request, and no value for a link, can crash my daemon.

## Other rules
- The method is chosen before specificity, so `DELETE /users/me` goes to `DELETE /users/{who}` even
  if there's a `GET /users/me`.
- A tie is refused even if a third route would take every path that the two share.
- If a route ties with several, the refusal names the one that was added first. If one call has
  several ties, it shows the one whose earlier route was added first.
- A route's method has to be an HTTP token. There's no route for "any method".
- The methods that would have worked are in ASCII order, each once.
- Names are unique in a router, and handler numbers needn't be.
- A parameter is a whole segment. Its name has ASCII letters, digits and underscores, and is unique
  in its pattern, including any prefix.
- A range has at least two numbers.
- A prefix has no trailing slash, rest or optional ending. `/` mounts a group at the root.
- A trailing slash gives a rest an empty last segment. A `+` in a path is a plus.
- A link escapes all but ASCII letters, digits and `- . _ ~`. If its path would go to another route,
  it's refused, and no longer ending is tried.
