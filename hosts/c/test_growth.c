// Checks that a route costs about as much to add to a large router as to a small one. It compares
// two times on the same machine, so it doesn't depend on that machine's speed.
#undef NDEBUG
#include <assert.h>
#include <stdio.h>
#include <time.h>
#include "literals.h"

// If each route were compared with all the others, the large router would be up to 100 times as
// slow. A few times is allowed for the processor's caches.
enum { SMALL = 300, LARGE = 100 * SMALL, MOST_TIMES_SLOWER = 5 };

// A table takes its patterns from a layout's two in turn, with a new number each time.
static const char *const layouts[][2] = {
  {"/old/page%d", "/new/page%d"},
  {"/site%d/posts/{id:int}", "/site%d/files/{file:rest}"},
  {"/{lang}/docs/page%d", "/{lang}/{version:int}/page%d"},
  {"/shop%d[/{page:int}[/]]", "/blog%d[/{all:rest}]"},
  {"/api/v{n:1..}/page%d", "/site%d/{id:int}.csv"},
};

typedef enum { SINGLY, AT_ONCE, MOUNTED, REFUSED, WAY_COUNT } Way;
static const char *const way_names[] = {"added singly", "added at once", "mounted", "refused"};

static char patterns[LARGE][40], names[LARGE][16];
static routes_Route table[LARGE + 1];

static void fill_table(const char *const layout[2], size_t count) {
  for (size_t i = 0; i < count; i++) {
    size_t pattern_size = snprintf(patterns[i], sizeof *patterns, layout[i % 2], (int)i);
    size_t name_size = snprintf(names[i], sizeof *names, "r%d", (int)i);
    table[i] = (routes_Route){.method = LITERAL("GET"), .pattern = {patterns[i], pattern_size, 0},
                              .handler = i, .name = {names[i], name_size, 0}};
  }

  // One more, which ties with the last.
  table[count] = (routes_Route){.method = LITERAL("GET"), .pattern = table[count - 1].pattern};
}

static void add(routes_Router *router, size_t first, size_t count) {
  routes_RouteSlice routes = {table + first, count};
  assert(routes_Router_add(router, routes).kind == routes_NothingOrRefusal_ok);
}

static void build_router(Way way, size_t count) {
  routes_Router router, group;
  routes_Router_new(&router);
  routes_Router_new(&group);
  if (way == SINGLY) {
    for (size_t i = 0; i < count; i++) add(&router, i, 1);
  } else if (way == AT_ONCE) {
    add(&router, 0, count);
  } else if (way == MOUNTED) {
    add(&router, 0, count / 2);
    add(&group, count / 2, count / 2);
    assert(routes_Router_mount(&router, STR("/"), STR(""), &group).kind ==
           routes_NothingOrRefusal_ok);
  } else {
    routes_NothingOrRefusal added =
        routes_Router_add(&router, (routes_RouteSlice){table, count + 1});
    assert(added.kind == routes_NothingOrRefusal_failed && added.failed.kind == routes_Refusal_tie);
    assert(added.failed.tie.earlier.handler == (int64_t)count - 1);
    routes_drop_Refusal(&added.failed);
  }

  routes_drop_Router(&group);
  routes_drop_Router(&router);
}

// The processor time for LARGE routes in all, in routers that each have `count` of them.
static double time_routers(const char *const layout[2], Way way, size_t count) {
  fill_table(layout, count);
  clock_t start = clock();
  for (size_t done = 0; done < LARGE; done += count) build_router(way, count);
  return clock() - start;
}

int main(void) {
  int failures = 0;
  for (size_t i = 0; i < COUNT(layouts); i++) {
    for (Way way = 0; way < WAY_COUNT; way++) {
      double small = time_routers(layouts[i], way, SMALL);
      double times_slower = time_routers(layouts[i], way, LARGE) / small;
      printf("%s, %s: %.1f times as slow\n", layouts[i][0], way_names[way], times_slower);
      failures += times_slower > MOST_TIMES_SLOWER;
    }
  }

  return failures > 0;
}
