# Notes

## Open questions
- **What does "most specific" mean?** Taken to mean that one route's paths are a strict subset of
  the other's. So `/users/me/{tab}` and `/users/{name}/posts` tie, and the second to be added is
  refused. Letting the leftmost fixed segment win would accept both, and silently hide one of them
  at `/users/me/posts`.
- **Should a GET route answer HEAD?** Taken as no. Methods are compared exactly, and a caller that
  wants this can look again with GET.

## Rules that must always hold
1. A request goes to the most specific route that fits it, whatever order the routes were added in.
2. Two routes that tie are never both accepted. The refusal shows a path that fits both, and leaves
   the router as it was.
3. A link that is built matches back to the same route and values. Otherwise it is refused.
4. An escaped slash never splits a segment.
5. When only the method is wrong, I am told exactly the methods that would have worked.
6. No request, and no value for a link, can crash my daemon.
