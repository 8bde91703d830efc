// Checks that a route costs about as much to add to a large router as to a small one. It compares
// two times on the same machine, so it doesn't depend on that machine's speed.
#include <time.h>
#include "testing.h"

// If each route were compared with all the others, the large router would be up to 100 times as
// slow. A few times is allowed for the processor's caches.
enum { SMALL = 300, LARGE = 100 * SMALL, MOST_TIMES_SLOWER = 5 };

// A table takes its patterns from a pair of these in turn, with a new number each time.
static const char *const formats[][2] = {
  {"/old/page%d", "/new/page%d"},
  {"/site%d/posts/{id:int}", "/site%d/files/{file:rest}"},
  {"/{lang}/docs/page%d", "/{lang}/{version:int}/page%d"},
  {"/shop%d[/{page:int}[/]]", "/blog%d[/{all:rest}]"},
  {"/api/v{n:1..}/page%d", "/site%d/{id:int}.csv"},
};

static void in_turn(char *pattern, int number, const void *pair) {
  sprintf(pattern, ((const char *const *)pair)[number % 2], number);
}

typedef enum { SINGLY, AT_ONCE, MOUNTED, REFUSED, WAY_COUNT } Way;
static const char *const way_names[] = {"added singly", "added at once", "mounted", "refused"};

// The table has one more route after the first `count`, which ties with the last of them.
static void build_router(Way way, const routes_Route *table, size_t count) {
  routes_Router router, group;
  routes_Router_new(&router);
  routes_Router_new(&group);
  if (way == SINGLY) {
    add_singly(&router, table, count);
  } else if (way == AT_ONCE) {
    add_routes(&router, (routes_RouteSlice){table, count});
  } else if (way == MOUNTED) {
    add_routes(&router, (routes_RouteSlice){table, count / 2});
    add_routes(&group, (routes_RouteSlice){table + count / 2, count / 2});
    assert(routes_Router_mount(&router, STR("/"), STR(""), &group).kind ==
           routes_NothingOrRefusal_ok);
  } else {
    routes_NothingOrRefusal added =
        routes_Router_add(&router, (routes_RouteSlice){table, count + 1});
    assert(added.kind == routes_NothingOrRefusal_failed && added.failed.kind == routes_Refusal_tie);
    assert(added.failed.tie.earlier.handler == (int64_t)count - 1);
    routes_drop_Refusal(&added.failed);
  }

  routes_drop_Router(&group);
  routes_drop_Router(&router);
}

// The processor time for LARGE routes in all, in routers that each have `count` of them.
static double time_routers(const char *const pair[2], Way way, size_t count) {
  routes_Route *table = numbered_routes(count + 1, in_turn, pair);
  table[count].pattern = table[count - 1].pattern;
  clock_t start = clock();
  for (size_t done = 0; done < LARGE; done += count) build_router(way, table, count);
  double spent = clock() - start;
  free(table);
  return spent;
}

int main(void) {
  int failures = 0;
  for (size_t i = 0; i < COUNT(formats); i++) {
    for (Way way = 0; way < WAY_COUNT; way++) {
      double small = time_routers(formats[i], way, SMALL);
      double times_slower = time_routers(formats[i], way, LARGE) / small;
      printf("%s, %s: %.1f times as slow\n", formats[i][0], way_names[way], times_slower);
      failures += times_slower > MOST_TIMES_SLOWER;
    }
  }

  return failures > 0;
}
