// Times a router with many routes, and tries a very long path. Usage: bench ROUTE_COUNT
#undef NDEBUG
#include <assert.h>
#include <stdio.h>
#include <stdlib.h>
#include <time.h>
#include "literals.h"

enum { CALLS = 200000, LONG_PATH_SEGMENTS = 500000 };

static double seconds(void) {
  struct timespec now;
  clock_gettime(CLOCK_MONOTONIC, &now);
  return now.tv_sec + now.tv_nsec / 1e9;
}

static const routes_Route resource[] = {
  ROUTE("GET", "/", 0, "list"),
  ROUTE("POST", "/", 1, ""),
  ROUTE("GET", "/{id:int}", 2, "show"),
  ROUTE("GET", "/{id:int}/notes/{slug}", 3, "note"),
  ROUTE("GET", "/files/{file:rest}", 4, "file"),
};

typedef struct { char prefix[40], name[40], target[80]; } Copy;

static void try_long_path(const routes_Router *router) {
  static char path[40 + 2 * LONG_PATH_SEGMENTS] = "/api/things0/files";
  char *end = path + strlen(path);
  for (int i = 0; i < LONG_PATH_SEGMENTS; i++, end += 2) memcpy(end, "/a", 2);

  double start = seconds();
  routes_Outcome got = routes_Router_find(router, BYTES("GET"), BYTES(path));
  assert(got.kind == routes_Outcome_found);
  routes_ParamSlice params = {got.found.params.data, got.found.params.size};
  routes_TextOrBadLink link = routes_Router_link(router, got.found.name, params);
  assert(link.kind == routes_TextOrBadLink_ok && link.ok.size == strlen(path));
  assert(!memcmp(link.ok.data, path, link.ok.size));
  routes_drop_Text(&link.ok);
  routes_drop_Outcome(&got);
  printf("finding and rebuilding a 1 MB path: %.0f ms\n", (seconds() - start) * 1e3);
}

int main(int argc, char **argv) {
  int count = argc == 2 ? atoi(argv[1]) / (int)COUNT(resource) : 0;
  if (count < 1) {
    fputs("usage: bench ROUTE_COUNT, which is at least 5\n", stderr);
    return 2;
  }

  routes_Router router, group;
  routes_Router_new(&router);
  routes_Router_new(&group);
  assert(routes_Router_add(&group, ROUTES(resource)).kind == routes_NothingOrRefusal_ok);
  Copy *copies = calloc(count, sizeof *copies);
  assert(copies);

  double start = seconds();
  for (int i = 0; i < count; i++) {
    Copy *copy = &copies[i];
    snprintf(copy->prefix, sizeof copy->prefix, "/api/things%d", i);
    snprintf(copy->name, sizeof copy->name, "things%d.", i);
    snprintf(copy->target, sizeof copy->target, "/api/things%d/1234/notes/hello%%20world", i);
    assert(routes_Router_mount(&router, STR(copy->prefix), STR(copy->name), &group).kind ==
           routes_NothingOrRefusal_ok);
    strcat(copy->name, "note");
  }
  printf("adding %zu routes: %.1f ms\n", count * COUNT(resource), (seconds() - start) * 1e3);

  start = seconds();
  for (int i = 0; i < CALLS; i++) {
    routes_Outcome got = routes_Router_find(&router, BYTES("GET"), BYTES(copies[i % count].target));
    assert(got.kind == routes_Outcome_found && got.found.handler == 3);
    routes_drop_Outcome(&got);
  }
  printf("find: %.0f ns\n", (seconds() - start) * 1e9 / CALLS);

  routes_Param params[] = {INT_PARAM("id", 1234), TEXT_PARAM("slug", "hello world")};
  start = seconds();
  for (int i = 0; i < CALLS; i++) {
    const Copy *copy = &copies[i % count];
    routes_TextOrBadLink link = routes_Router_link(&router, BYTES(copy->name), PARAMS(params));
    assert(link.kind == routes_TextOrBadLink_ok && link.ok.size == strlen(copy->target));
    routes_drop_Text(&link.ok);
  }
  printf("link: %.0f ns\n", (seconds() - start) * 1e9 / CALLS);

  try_long_path(&router);
  free(copies);
  routes_drop_Router(&group);
  routes_drop_Router(&router);
}
