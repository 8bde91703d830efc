# Reviews

## 2027-01-06, at d6fbe53
**No bug found.**

### What was tried
All of it called the release build from C.
- A separate model, written from README.md and NOTES.md, agreed with 3.4 million calls on 17,000
  generated routers, under sanitizers. They had every type, fixed text beside parameters, endings,
  batches, nested mounts and HEAD routes. It checked each tie, match, list of methods and link, and
  whether a link is refused. The requests had broken escapes, dots, zero bytes and bad UTF-8.
- By hand: malformed patterns and prefixes, a group mounted twice, and the demo.
- Eight threads on one router, with small stacks and forks among them. Memory stayed level over
  60,000 short-lived threads, and over 300,000 routers that were built and freed.
- A path of 4 million segments, a pattern of 100,000 segments and one of 1,000 endings. `find` used
  up to 56 times the path's size in memory, and 68 times in address space.

### For the owner to decide
Each of these follows the rules as they're written, but could hurt a user.
1. **An escaped slash gets past a narrower route.** With GET `/docs/{f:rest}` and GET
   `/docs/private/{f:rest}`, `/docs/private%2Fkey` goes to the first, with the one segment
   `private/key`. If only the second handler asks for a login, and the first joins its segments under
   the folder, a stranger gets the private file. README.md warns of escaped slashes, but shows only
   leading ones, such as `/docs/%2Fetc%2Fpasswd`, which gives `/etc/passwd`. A handler that refuses
   just those is still open to this. Should a rest refuse an escaped slash, or README.md show this case?
2. **So does a UUID in capitals.** With GET `/d/abcdefab-1111-2222-3333-444444444444` and GET
   `/d/{id:uuid}`, the same UUID in capitals goes to the second. You've made this a rule, but only
   NOTES.md has it, and a caller who reads README.md isn't warned.
3. **A broad HEAD route hides pages from a monitor.** With HEAD `/{all:rest}` and GET `/admin`, HEAD
   `/admin` goes to the first, as the ticket asks. GET `/nope` is then a wrong method, with HEAD
   allowed, so the site has no 404 under that route.
4. **A route can lose all its requests, with no warning.** GET `/{all:rest}` and GET
   `[/{x}[/{more:rest}]]` are both accepted, and the first is never reached. Likewise, adding GET
   `/u/me` takes over the link `/u/me` that was built earlier for `/u/{who}`. Both are in NOTES.md.
5. **Some large tables are slow to add,** as README.md says. 1,000 routes like `/a1-{n:int}` and
   1,000 like `/{n:int}.b1` took 2 s, and 4,000 of each took 36 s. 20,000 like `/{lang}/page1` and
   20,000 like `/page1` took 11 s, where 20,000 fixed routes alone took under 0.1 s.
6. **NOTES.md promises too much of messages.** It says that "a name in a refusal's message" is
   escaped, but that's so only for `link`. Adding two routes whose name is `a b`, a line feed and `c`
   gives "two routes are called" and that name raw, on two lines. It matters only if route names come
   from outside. Should the note say "a refused link's message", or should `add` escape names too?

## 2027-01-06, a second review, at 9b6cead
**No bug found.**

### What was tried
All of it called the release build through its C interface, and went where the first review didn't.
- Sanitizers can't see the library's own reads, so each string was put against a page that can't be
  read, at either end, and overwritten after the call. 30 odd pieces, such as a cut escape or a cut
  character, went at every offset of requests, values, patterns, names and prefixes of up to 200
  characters. Every string of three bytes and every four-byte character went into a request and a
  link. All 69 million calls behaved, and valgrind found nothing in a sample of 250,000.
- Refusals that were read after their routers were freed, a router that was built before `main` and
  then moved, and a static and a shared link.
- Eight threads that made the process's first calls at once, mounted one group and freed each
  other's routers. That ran 1,500 times, and once under helgrind.
- Many of the cases in the owner's last three tickets, the ends of a 64-bit integer, and patterns as
  other routers write them.
- The time to find, with one table and different paths of the same length.

### For the owner to decide
None of these breaks a rule as it's written. The first review's six points are still open.
1. **A stranger can make `find` slow, if many routes differ only in their ranges.** Add 5,000 routes
   from GET `/n/{n:0..9}` to GET `/n/{n:49990..49999}`. GET `/n/` with 8,000 letters after it takes
   0.2 ms, but with 8,000 digits it takes 130 ms, and with a million it takes 16 s. HEAD takes half
   as long again. With 256 such routes those two take 7 ms and 0.8 s, and with 16 they take 0.4 ms
   and 50 ms. Likewise, with 200 routes like `/@{w}/{f}.e1`, 8 KB of `%2F` in `w` takes 6 ms. The
   answers are right. But of ranges, README.md says only that they're slow to add, and it asks for a
   limit on a request's length only to save memory. Should a long number cost no more than a word?
2. **A trailing slash gets past a narrower route.** With GET `/docs/{f:rest}` and GET
   `/docs/secret.txt`, `/docs/secret.txt/` goes to the first, with the segments `secret.txt` and an
   empty one. A handler that skips empty segments then serves the file that the second route guards.
   And `/docs/private` gets past `/docs/private/{f:rest}`, which matters if the first lists folders.
   Refusing escaped slashes, as the first review's point 1 asks, would stop neither. Should README.md
   say that a narrower route is no way to guard what a broader one can serve?
3. **A pattern in another router's syntax is accepted as fixed text.** `/users/:id`, `/static/*` and
   `/items/<id>` are added with no warning, and `/users/7`, `/static/a` and `/items/7` are not found.
   So is a pattern with a stray space or carriage return at its end, as from a file: after adding
   `/p/{id:int}` with a space, `/p/7` is not found. Should a raw space or control character be malformed?
4. **A match doesn't say which fixed ending it had.** With GET `/feed[/all]`, `/feed` and `/feed/all`
   have the same match, and its link is `/feed`. That suits `[/]`, but a daemon that redirects to a
   match's link drops `/all`. Should README.md say to use two routes where the ending matters?
5. **There's an abort that README.md doesn't list.** With `getentropy` made to fail, as it may in a
   daemon's sandbox, adding the ninth route like `/page1/{x}` printed "routes: Entropy" and aborted.
   Eight routes never called it, so a small trial wouldn't show this. No `find` or `link` called it.
