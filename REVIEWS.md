# Reviews

## 2027-01-06, at d6fbe53
**No bug found.**

### What was tried
All of it called the release build from C.
- A separate model, written from README.md and NOTES.md, agreed with 3.4 million calls on 17,000
  generated routers, under sanitizers. They had every type, fixed text beside parameters, endings,
  batches, nested mounts and HEAD routes. It checked each tie, match, list of methods and link, and
  whether a link is refused. The requests had broken escapes, dots, zero bytes and bad UTF-8.
- By hand: malformed patterns and prefixes, a group mounted twice, and the demo.
- Eight threads on one router, with small stacks and forks among them. Memory stayed level over
  60,000 short-lived threads, and over 300,000 routers that were built and freed.
- A path of 4 million segments, a pattern of 100,000 segments and one of 1,000 endings. `find` used
  up to 56 times the path's size in memory, and 68 times in address space.

### For the owner to decide
Each of these follows the rules as they're written, but could hurt a user.
1. **An escaped slash gets past a narrower route.** With GET `/docs/{f:rest}` and GET
   `/docs/private/{f:rest}`, `/docs/private%2Fkey` goes to the first, with the one segment
   `private/key`. If only the second handler asks for a login, and the first joins its segments under
   the folder, a stranger gets the private file. README.md warns of escaped slashes, but shows only
   leading ones, such as `/docs/%2Fetc%2Fpasswd`, which gives `/etc/passwd`. A handler that refuses
   just those is still open to this. Should a rest refuse an escaped slash, or README.md show this case?
2. **So does a UUID in capitals.** With GET `/d/abcdefab-1111-2222-3333-444444444444` and GET
   `/d/{id:uuid}`, the same UUID in capitals goes to the second. You've made this a rule, but only
   NOTES.md has it, and a caller who reads README.md isn't warned.
3. **A broad HEAD route hides pages from a monitor.** With HEAD `/{all:rest}` and GET `/admin`, HEAD
   `/admin` goes to the first, as the ticket asks. GET `/nope` is then a wrong method, with HEAD
   allowed, so the site has no 404 under that route.
4. **A route can lose all its requests, with no warning.** GET `/{all:rest}` and GET
   `[/{x}[/{more:rest}]]` are both accepted, and the first is never reached. Likewise, adding GET
   `/u/me` takes over the link `/u/me` that was built earlier for `/u/{who}`. Both are in NOTES.md.
5. **Some large tables are slow to add,** as README.md says. 1,000 routes like `/a1-{n:int}` and
   1,000 like `/{n:int}.b1` took 2 s, and 4,000 of each took 36 s. 20,000 like `/{lang}/page1` and
   20,000 like `/page1` took 11 s, where 20,000 fixed routes alone took under 0.1 s.
6. **NOTES.md promises too much of messages.** It says that "a name in a refusal's message" is
   escaped, but that's so only for `link`. Adding two routes whose name is `a b`, a line feed and `c`
   gives "two routes are called" and that name raw, on two lines. It matters only if route names come
   from outside. Should the note say "a refused link's message", or should `add` escape names too?
