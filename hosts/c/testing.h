// What the C tests share.
#ifndef TESTING_H
#define TESTING_H

#undef NDEBUG
#include <assert.h>
#include <stdio.h>
#include <stdlib.h>
#include "literals.h"

#define EQUALS(s, expected) ((s).size == strlen(expected) && !memcmp((s).data, expected, (s).size))

static inline void add_routes(routes_Router *router, routes_RouteSlice routes) {
  assert(routes_Router_add(router, routes).kind == routes_NothingOrRefusal_ok);
}

static inline void add_singly(routes_Router *router, const routes_Route *routes, size_t count) {
  for (size_t i = 0; i < count; i++) add_routes(router, (routes_RouteSlice){routes + i, 1});
}

enum { ROOM = 80 };

// Writes the pattern of the route with this number, in fewer than ROOM bytes.
typedef void Layout(char *pattern, int number, const void *details);

// Returns GET routes that are numbered from 0. Route 7 has the handler 7, and is called r7. Their
// strings come after them in the same block, so the caller frees just the result.
static inline routes_Route *numbered_routes(size_t count, Layout *layout, const void *details) {
  routes_Route *routes = malloc(count * (sizeof *routes + 2 * ROOM));
  assert(routes || count == 0);
  for (size_t i = 0; i < count; i++) {
    char *pattern = (char *)(routes + count) + i * 2 * ROOM, *name = pattern + ROOM;
    layout(pattern, (int)i, details);
    sprintf(name, "r%zu", i);
    routes[i] = (routes_Route){.method = LITERAL("GET"), .pattern = {pattern, strlen(pattern), 0},
                               .handler = i, .name = {name, strlen(name), 0}};
  }
  return routes;
}

// Makes a router, and adds those routes to it one at a time.
static inline void new_numbered_router(routes_Router *router, size_t count, Layout *layout,
                                       const void *details) {
  routes_Route *routes = numbered_routes(count, layout, details);
  routes_Router_new(router);
  add_singly(router, routes, count);
  free(routes);
}

#endif
