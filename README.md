# routes
This is a request router for a web server that's written in C. You give it routes, each of which has
a method, a pattern such as `/users/{who}` and a handler number of your choice. It then tells you
which handler a request is for, with the values that were in its path. It also goes the other way,
and builds a link from a route's name and values. Sockets and handlers stay with you.

The order in which you add routes doesn't matter, since the most specific one always wins. If two
routes would leave that in doubt, the second is refused when you add it.

## A first program
This program adds some routes, finds the one for a request and builds a link. The macros in capitals
are from [literals.h](hosts/c/literals.h), which you can copy.
```c
#include <stdio.h>
#include <stdlib.h>
#include "literals.h"

enum { PROFILE, MY_PROFILE, LIST_POSTS, SHOW_POST };

// Each route has a method, a pattern, a handler number and a name for links, which may be "".
static const routes_Route user_routes[] = {
  ROUTE("GET", "/users/{who}", PROFILE, "profile"),
  ROUTE("GET", "/users/me", MY_PROFILE, ""),
};

static const routes_Route post_routes[] = {
  ROUTE("GET", "/", LIST_POSTS, "list"),
  ROUTE("GET", "/{id:int}", SHOW_POST, "show"),
};

static void exit_if_refused(routes_NothingOrRefusal added) {
  if (added.kind == routes_NothingOrRefusal_ok) return;
  routes_Text why = routes_refusal_message(&added.failed);
  fprintf(stderr, "%.*s\n", PRINTED(why));
  exit(1);
}

int main(void) {
  // Add the users' routes, and mount the posts' routes under each user.
  routes_Router router, posts;
  routes_Router_new(&router);
  routes_Router_new(&posts);
  exit_if_refused(routes_Router_add(&router, ROUTES(user_routes)));
  exit_if_refused(routes_Router_add(&posts, ROUTES(post_routes)));
  exit_if_refused(routes_Router_mount(&router, STR("/users/{who}/posts"), STR("posts."), &posts));
  routes_drop_Router(&posts);

  // Find the route for a request.
  routes_Outcome outcome = routes_Router_find(&router, BYTES("GET"), BYTES("/users/a%2Fb"));
  if (outcome.kind == routes_Outcome_found && outcome.found.handler == PROFILE) {
    printf("the profile of %.*s\n", PRINTED(outcome.found.params.data[0].value.text));
  }
  routes_drop_Outcome(&outcome);

  // Build a link to one of the mounted routes.
  routes_Param params[] = {TEXT_PARAM("who", "ann lee"), INT_PARAM("id", 7)};
  routes_TextOrBadLink link = routes_Router_link(&router, BYTES("posts.show"), PARAMS(params));
  if (link.kind == routes_TextOrBadLink_ok) {
    printf("%.*s\n", PRINTED(link.ok));
    routes_drop_Text(&link.ok);
  } else {
    routes_drop_BadLink(&link.failed);  // It would be refused if who were "..".
  }

  routes_drop_Router(&router);
}
```
Save it as example.c in this folder. These commands build the library and then your program, and run
it:
```sh
stet release routes.stet --lib c -o dist/c
cc -O2 -iquote dist/c -iquote hosts/c example.c dist/c/libroutes.a -pthread -o dist/example
dist/example
```
It prints:
```output
the profile of a/b
/users/ann%20lee/posts/7
```

The header, dist/c/routes.h, documents each type. [demo.c](hosts/c/demo.c) is a fuller caller to
start from, which answers the requests on its standard input:
```sh
cc -O2 -iquote dist/c hosts/c/demo.c dist/c/libroutes.a -pthread -o dist/demo
printf 'GET /users/ann%%2Fposts\nPUT /users/ann/posts\nGET /find/me\nGET /reports/7.csv\n' | dist/demo
```
```text
200 handler 2 who=<ann/posts>
405 Allow: GET, HEAD, POST
404 no link: the path would go to /users/me
200 handler 9 id=7
```

## Writing patterns
A path is split at its slashes into **segments**, and a pattern says what each of them has to be. A
segment of a pattern is fixed text, or has a **parameter** in braces, which takes a value from the
path. A parameter's name has ASCII letters, digits and underscores, and is unique in its pattern.

| Write | It takes | Its value |
|-|-|-|
| `/users` | That segment, compared after decoding. Escape any of `{ } [ ] ? # %` in it. | |
| `/{who}` or `/{who:text}` | One segment that isn't empty | text |
| `/{id:int}` | A 64-bit integer, spelled plainly: not `07`, `+7` or `-0` | int |
| `/{month:1..12}`, `/{id:0..}` | An integer in the range, which includes its ends and has at least two numbers | int |
| `/{id:uuid}` | A UUID with hyphens, in either case | text, as written |
| `/{file:rest}` | The rest of the path, which is one or more segments | segments |

A parameter of that last type is called a **rest**, and nothing can come after it. A trailing slash
gives it an empty last segment.

Only braces make a parameter. `/users/:id` and `/static/*` are **fixed text**, and don't take
`/users/7` or `/static/a`. Write `/users/{id}` and `/static/{file:rest}`.

Brackets mark an **optional ending**, which a path may leave out, along with its parameters. Endings
nest, so `/log[/{year:int}[/{month:1..12}]]` takes `/log`, `/log/2027` and `/log/2027/1`. `/users`
and `/users/` are different paths, and `/users[/]` takes both. `[/{all:rest}]` takes every path,
including `/`.

**A match doesn't tell which fixed ending it had.** With `/feed[/all]`, the requests `/feed` and
`/feed/all` have equal matches, and the route's link is `/feed`. Use two routes where that matters.

A segment may have one parameter, and any but a rest may have **fixed text beside it**, as in
`/{id:int}.csv`, `/v{n:1..}` and `/@{who}`. The value has to be one that the parameter would take as
a whole segment. The text is escaped as a fixed segment is, and may be just dots. It can't have an
ASCII digit directly beside the parameter, a slash or a zero byte, and each side has to be UTF-8 by
itself.

A pattern is malformed if it has **a raw space or ASCII control character** anywhere, so trim a line
that you read from a file. Escape one that you mean, as in `/a%20b`. A request or a link's value may
have it raw. A zero byte is refused either way.

## Adding routes
`add(routes)` adds all of the routes, or none of them if one is refused. A route's name has to be
unique in its router, unless it's empty, and several routes may have the same handler number.

`mount(prefix, name_prefix, group)` adds a copy of the routes that another router has at that time,
or none of them. It puts the prefix before each pattern and the name prefix before each name, and
the group's `/` becomes the prefix itself. A prefix is a pattern, with the same rules, and may have
parameters whose names the group doesn't use. It can't have a trailing slash, a rest or an optional
ending. The prefix `/` mounts a group at the root.

A route is **more specific** than another with the same method if it takes only some of the other's
paths, and no others. So `/a/7` beats `/a/{n:int}`, which beats `/a/{x}`. Two routes **tie** if they
share a path and neither is more specific. A tie is refused, with a path that fits both:
```text
GET /users/{name}/posts ties with /users/me/{tab}: both fit /users/me/posts
```
Each choice of endings is compared by itself, so `/posts` ties with `/posts[/{page:int}]`. Only the
paths count, however a route is written. So `/{ref}.tar.gz` beats `/{name}.gz`, `/p-{n:1..9}` beats
`/p{n:int}`, and `/@{who}` ties with `/{page}.html`.

## Finding a route
Call `find(method, path)` with the path still escaped. It ignores all from a `?` or `#` on, and
gives one of four outcomes.

| Outcome | What it means |
|-|-|
| `found` | This match holds the handler, name, pattern and parameters of the most specific route of that method that fits. |
| `wrong_method` | Only other methods' routes fit. This holds the methods that would have worked, for a 405. |
| `not_found` | No route fits, so answer 404. |
| `bad_path` | The path was refused before any route was tried, so answer 400. |

A path is **bad** if it has no leading slash, a broken escape, a doubled slash, a zero byte or bytes
that aren't UTF-8. An escaped slash never splits a segment, but a path is also bad if a decoded
segment has `.` or `..` as a whole piece between its slashes or its ends, as `%2e%2e` and
`..%2Fsecret` do. A link with such a value is refused, and a pattern or a prefix with such a fixed
segment is malformed. `/@..` is a good path, but it doesn't fit `/@{who}`, since no value has `.` or
`..` as a whole piece.

A **HEAD** request that no HEAD route fits gets just the match that GET would, so leave the body out
yourself. For the same reason, `wrong_method` lists HEAD whenever it lists GET.

You can still add HEAD routes. If any fits the path, the most specific of those wins, even where a
GET route is more specific, and it never ties with a GET route. A HEAD route doesn't answer GET, and
both methods have to be in capitals.

## Building a link
`link(name, params)` builds the path for the route with that name, from parameters in any order. The
path has only the optional endings that the parameters need, and escapes all but ASCII letters,
digits and `- . _ ~ @ :`.

A link is refused unless a request for it would come back to the same route and values. In the first
program, the `profile` link for `me` is refused, since `/users/me` goes to another route. Build
links once all of your routes are added, since a later route may take a path over.

## Calling it from C
- Strings have a size, and no zero byte after them.
- An outcome borrows from its router, so finish with it before you change or free that.
- Threads may share a router once its routes are added.
- A request's method and path, and a link's names and values, may be any bytes. So a query's keys
  can go straight to `link`.
- `refusal_message` says why routes weren't added, and `link_message` says why a link wasn't built.
  A refusal holds your exact bytes, but its message never has an ASCII control character, so log
  that. It escapes a name as a link escapes a value. In a method, a pattern or a prefix, it escapes
  only the control characters, as in `"GET%0D%0A" can't be the name of a method`.

## Keeping your server safe
- **Pass a request with the size that it arrived with.** `BYTES` stops at a zero byte, and would
  hide the rest of the path from the router.
- **Limit the length of a request,** since `find` doesn't. It can need 60 times the path's size in
  memory.
- **The process aborts** if a route, a prefix or a name that you give to `add` or `mount` isn't
  UTF-8, if a router is mounted in itself, if memory runs out, or if the system refuses it random
  bytes, when it prints `routes: Entropy`.
- **A sandbox has to allow `getentropy`,** which on Linux is the `getrandom` system call. Any `add` or
  `mount` may need it, to seed a hash table. A router of a few routes may not, so a small trial
  shows nothing. `find` and `link` never need it, on any thread, so you can forbid it once all of
  your routes are added.
- **A handler still has to check a value** before it uses it as a file name. No value has `.` or `..`
  as a whole piece, but text and each segment of a rest can still hold:
  - Slashes that were escaped, even leading or doubled ones. `%2Fetc%2Fpasswd` gives `/etc/passwd`,
    for which `openat` ignores your folder, and `%2Fexample.com` after a `/` in a redirect is a host.
  - A backslash, as in `..\x`, which Windows reads as a slash.
  - An escape, since `..%252Fx` gives `..%2Fx`. So never decode a value again.
  - A name that you don't mean to serve, such as `.git` or a symbolic link that leaves your folder.
  - A line break or another control character, so escape it for a header or a log.
- **A narrower route is no access check.** The router can't know which paths your handler takes for
  the same thing, so the handler has to check whatever it finally serves. Say that you have
  `/docs/{f:rest}` and `/d/{id:uuid}`, and ask for a login only at the routes on the left. Each
  request on the right gets past that, and goes to the broader route:

  | The route that asks for a login | A request that gets past it |
  |-|-|
  | `/docs/private/{f:rest}` | `/docs/private%2Fkey`, which has the one segment `private/key` |
  | `/docs/private/{f:rest}` | `/docs/private`, since a rest needs a segment |
  | `/docs/secret.txt` | `/docs/secret.txt/`, which has `secret.txt` and an empty segment |
  | `/d/123e4567-e89b-12d3-a456-426614174000` | `/d/123E4567-E89B-12D3-A456-426614174000`, the same UUID in capitals |

## What's proved
The library is written in Stet, whose prover shows that the claims below hold for every input. They
are about the Stet source, not the C interface, and take Stet's standard library on trust. They're
stated in terms of what a pattern says ([grammar.stet](src/grammar.stet)) and which requests fit it
([shape.stet](src/shape.stet) and [slots.stet](src/slots.stet)). Here each choice of a route's
endings counts as a route.
- **Adding.** A router holds just the routes that it was given, each read as its pattern says.
  `mount` puts the prefix's segments before each of the group's routes and the name prefix before
  each name, and keeps their methods and handlers.
- **Refusing.** `add` and `mount` are refused exactly when there's a bad method, pattern or prefix,
  a repeated name or a tie. The refusal names one that's really there, and changes nothing.
- **Ties.** Two routes with the same method tie exactly when they share a good path and neither is
  more specific, whatever fixed text is beside their parameters. A tie's path, sent as a request, is
  accepted and fits both. Of all the routes that tie, the refusal names the one that was added first.
- **Paths.** A path is split only at its real slashes, and each segment is decoded once. `find`
  gives `bad_path` for exactly the bad paths that are listed above, with a reason that's true. What
  comes after a `?` or `#` isn't checked.
- **Matching.** A request with a good path is found whenever a route of its method fits it. The
  winner is more specific than every other such route, whatever order they were added in. Only a HEAD
  request can go to another method's route.
- **HEAD.** A HEAD request that no HEAD route fits is found exactly when GET is found for that path,
  and has the same match.
- **Values.** A match has the winner's handler, name and pattern, and just its parameters, in order,
  each with the value that the path has in its place. The fixed text before, the value and the fixed
  text after make up exactly the decoded segment. The value is one that the parameter would take as
  a whole segment, so none has `.` or `..` as a whole piece.
- **Methods.** If only the method is wrong, you get exactly the methods that would have worked, in
  ASCII order and each once. So HEAD is there whenever GET is.
- **Links.** A link is the route's shortest path that holds all of your values, so a longer ending
  is never tried. It's built whenever that path, under the route's own method, matches back to the
  same route and values.
- **Refused links.** The reason is true. The route's name is unknown exactly when no route has it. A
  parameter that's blamed is really unknown, repeated or missing, or has a value that it wouldn't
  take. Any other reason says what would become of a request for the link.
- **Messages.** Nothing from `refusal_message` or `link_message` has an ASCII control character.
- **Crashes.** Once a call is past the C interface, it can't abort unless memory runs out or random
  bytes are refused, and `find` always ends. The other aborts listed above come from that interface,
  which is only tested.

**Checked on every call:** `link` matches its own answer, and refuses it unless the same route and
values come back, with the routes that the router has then. It's proved that no link gets past that
check.

## What's only tested
- Tests check which characters a link escapes, and how a message shows a name, a method, a pattern
  or a prefix.
- They also check which problem is reported for a malformed pattern, the exact text of a mounted
  pattern, and the wording of messages.
- [test/hosts.sh](test/hosts.sh) runs the C callers and the first program above under sanitizers.
  That checks the C interface, including that it takes any bytes for a request or a link, and that
  threads can share a router.
- [test_sandbox.c](hosts/c/test_sandbox.c) checks that `find` and `link` need no random bytes.
- [test/timing.sh](test/timing.sh) checks how the time to add routes grows, and that a path's length
  and the number of routes don't multiply in the time for `find` or `link`.

[A model](tests/model.tests) that lists every path in two small worlds checks matches, ties and
links on generated GET, HEAD and PUT routes, which are added singly, added in batches and mounted.
Its patterns have up to two segments of any type, or four of a few types, before a rest or a
trailing slash.
[Another](tests/segment_model.tests) tries every pair of 810 routes of one segment, whose fixed text
can pass for part of a number, a UUID or a piece of dots.

## Speed
[bench.c](hosts/c/bench.c) takes under 1 µs to find a five-segment path among 10,000 routes, and
about 1.5 µs to build its link. Adding 10,000 routes takes about 25 ms, and 200,000 take half a
second, since a new route is only compared with those whose fixed segments it could take. A HEAD
request that goes to a GET route is looked up twice, though its path is only decoded once.

A long segment is paid for when it's decoded, and not again for each route, which reads only about
as much of it as its own fixed text, and a number or a UUID. Among 5,000 routes that differ only in
their ranges, a million digits take under 1 ms, as a million letters do.

Adding is slow if thousands of routes differ only in their ranges, or have a parameter where
thousands of others each have their own fixed segment. 10,000 like `/{lang}/page1` and 10,000 like
`/page1` take a few seconds, and twice as many take four times as long.

Fixed text beside a parameter isn't indexed, so routes that differ only in that are tried one by
one. 10,000 like `/p1-{x}` take over a second to add, and 0.15 ms to find. It's slower still if they
come near to sharing a path: 1,000 like `/a1-{n:int}` and 1,000 like `/{n:int}.b1` take two seconds.

## Changing it
[AGENTS.md](AGENTS.md) says where things are and what the code's words mean, and
[NOTES.md](NOTES.md) has the rules that a change has to keep.
