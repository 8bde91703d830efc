// Checks that a long segment isn't paid for again for each route that's tried. It compares two
// times on the same machine, so it doesn't depend on that machine's speed.
#include <time.h>
#include "testing.h"

enum { MOST_TIMES_SLOWER = 3, TRIES = 5 };

static int failures;

// Every route begins with the same segment, so a request's first one is offered to each of them.
static void ranges(char *pattern, int number, const void *first_segment) {
  sprintf(pattern, "/%s/{n:%d..%d}", (const char *)first_segment, 10 * number, 10 * number + 9);
}

static void extensions(char *pattern, int number, const void *unused) {
  (void)unused;
  sprintf(pattern, "/@{w}/{f}.e%d", number + 1);
}

// A path that begins with eight of /a goes down 256 branches of the index at once.
static void branches(char *pattern, int number, const void *unused) {
  (void)unused;
  for (int bit = 0; bit < 8; bit++) {
    pattern += sprintf(pattern, number >> bit & 1 ? "/a" : "/{p%d}", bit);
  }
  sprintf(pattern, "/page%d/{n:int}", number);
}

// Returns `count` copies of `filler` between the two ends. The caller frees it.
static char *repeated(const char *before, const char *filler, size_t count, const char *after) {
  char *text = malloc(strlen(before) + count * strlen(filler) + strlen(after) + 1);
  assert(text);
  char *end = stpcpy(text, before);
  while (count--) end = stpcpy(end, filler);
  strcpy(end, after);
  return text;
}

static double milliseconds(void) {
  struct timespec now;
  clock_gettime(CLOCK_THREAD_CPUTIME_ID, &now);
  return now.tv_sec * 1e3 + now.tv_nsec / 1e6;
}

// A find has a method and a target, and a link has a name and parameters.
typedef struct {
  const routes_Router *router;
  routes_Bytes method, target, name;
  routes_ParamSlice params;
} Call;

// The least of a few tries, since a busy machine only ever adds to a time.
static double least_time(double time_once(const Call *), Call call) {
  double least = 0;
  for (int i = 0; i < TRIES; i++) {
    double spent = time_once(&call);
    if (i == 0 || spent < least) least = spent;
  }
  return least;
}

static double find_once(const Call *call) {
  double start = milliseconds();
  routes_Outcome got = routes_Router_find(call->router, call->method, call->target);
  double spent = milliseconds() - start;
  assert(got.kind != routes_Outcome_bad_path);
  routes_drop_Outcome(&got);
  return spent;
}

static double link_once(const Call *call) {
  double start = milliseconds();
  routes_TextOrBadLink link = routes_Router_link(call->router, call->name, call->params);
  double spent = milliseconds() - start;
  if (link.kind == routes_TextOrBadLink_ok) {
    routes_drop_Text(&link.ok);
  } else {
    assert(link.failed.kind == routes_BadLink_shadowed);
    routes_drop_BadLink(&link.failed);
  }
  return spent;
}

static double time_find(const routes_Router *router, const char *method, const char *path) {
  return least_time(find_once,
                    (Call){.router = router, .method = BYTES(method), .target = BYTES(path)});
}

static double time_link(const routes_Router *router, const char *name, routes_ParamSlice params) {
  return least_time(link_once, (Call){.router = router, .name = BYTES(name), .params = params});
}

static void compare(const char *call, const char *path, double spent, double fair) {
  if (spent <= MOST_TIMES_SLOWER * fair) return;
  printf("%s %.32s...: %.2f ms, where %.2f ms is fair\n", call, path, spent, fair);
  failures++;
}

static const char *const methods[] = {"GET", "HEAD", "PUT"};

static void test_digits_cost_what_letters_do(void) {
  routes_Router router;
  new_numbered_router(&router, 5000, ranges, "n");
  routes_Outcome got = routes_Router_find(&router, BYTES("GET"), BYTES("/n/49999"));
  assert(got.kind == routes_Outcome_found && got.found.handler == 4999);
  routes_drop_Outcome(&got);

  char *letters = repeated("/n/", "a", 1000000, "");
  for (int is_negative = 0; is_negative < 2; is_negative++) {
    char *digits = repeated(is_negative ? "/n/-" : "/n/", "1", 1000000, "");
    for (size_t i = 0; i < COUNT(methods); i++) {
      got = routes_Router_find(&router, BYTES(methods[i]), BYTES(digits));
      assert(got.kind == routes_Outcome_not_found);
      compare(methods[i], digits, time_find(&router, methods[i], digits),
              time_find(&router, methods[i], letters));
    }
    free(digits);
  }

  free(letters);
  routes_drop_Router(&router);
}

static void test_slashes_cost_what_they_do_with_one_route(void) {
  routes_Router many, one;
  new_numbered_router(&many, 2000, extensions, NULL);
  new_numbered_router(&one, 1, extensions, NULL);
  char *path = repeated("/@", "%2F", 300000, "/a.e1"), *slashes = repeated("", "/", 300000, "");

  routes_Outcome got = routes_Router_find(&many, BYTES("GET"), BYTES(path));
  assert(got.kind == routes_Outcome_found && got.found.handler == 0 && got.found.params.size == 2);
  routes_U8List w = got.found.params.data[0].value.text, f = got.found.params.data[1].value.text;
  assert(w.size == 300000 && !memcmp(w.data, slashes, w.size) && f.size == 1 && f.data[0] == 'a');
  routes_drop_Outcome(&got);
  compare("GET", path, time_find(&many, "GET", path), time_find(&one, "GET", path));

  routes_Param params[] = {TEXT_PARAM("w", slashes), TEXT_PARAM("f", "a")};
  routes_TextOrBadLink link = routes_Router_link(&many, BYTES("r0"), PARAMS(params));
  assert(link.kind == routes_TextOrBadLink_ok && link.ok.size == strlen(path));
  assert(!memcmp(link.ok.data, path, link.ok.size));
  routes_drop_Text(&link.ok);
  compare("link", path, time_link(&many, "r0", PARAMS(params)),
          time_link(&one, "r0", PARAMS(params)));

  got = routes_Router_find(&many, BYTES("GET"), BYTES("/@..%2Fa/a.e1"));
  assert(got.kind == routes_Outcome_not_found);

  free(slashes);
  free(path);
  routes_drop_Router(&one);
  routes_drop_Router(&many);
}

static const routes_Route catch_all[] = {ROUTE("GET", "/{all:rest}", -1, "all")};

// The time for the link to any path, which is then matched against the router's other routes.
static double time_link_to(const routes_Router *router, const char *path) {
  routes_Router reader;
  routes_Router_new(&reader);
  add_routes(&reader, ROUTES(catch_all));
  routes_Outcome got = routes_Router_find(&reader, BYTES("GET"), BYTES(path));
  assert(got.kind == routes_Outcome_found);
  routes_ParamSlice params = {got.found.params.data, got.found.params.size};
  double spent = time_link(router, "all", params);
  routes_drop_Outcome(&got);
  routes_drop_Router(&reader);
  return spent;
}

// Whatever a long path is made of, its time with many routes is about that with one route, plus
// that of a short path with many.
static void test_length_and_routes_add_up(Layout *layout, const void *details, const char *before,
                                          const char *after) {
  static const char *const fillers[] = {"a", "1", "0", "-", ".", "%2F", "...%2F", "%C3%A9", "1/1"};
  routes_Router many, one;
  new_numbered_router(&many, 2560, layout, details);
  new_numbered_router(&one, 1, layout, details);
  add_routes(&many, ROUTES(catch_all));
  add_routes(&one, ROUTES(catch_all));

  for (size_t i = 0; i < COUNT(fillers); i++) {
    char *path = repeated(before, fillers[i], 100000 / strlen(fillers[i]), after);
    char *brief = repeated(before, fillers[i], 3, after);
    for (size_t m = 0; m < COUNT(methods); m++) {
      compare(methods[m], path, time_find(&many, methods[m], path),
              time_find(&one, methods[m], path) + time_find(&many, methods[m], brief));
    }
    compare("link", path, time_link_to(&many, path),
            time_link_to(&one, path) + time_link_to(&many, brief));
    free(brief);
    free(path);
  }

  routes_drop_Router(&one);
  routes_drop_Router(&many);
}

static void test_each_kind_of_table(void) {
  static const struct { const char *slot, *before, *after; } kinds[] = {
    {"{w}", "/", "/5"},
    {"v{w}", "/v", "/5"},
    {"{w}.x", "/", ".x/5"},
    {"v{w}.x", "/v", ".x/5"},
    {"{w:int}", "/", "/5"},
    {"{w:..-1}", "/-", "/5"},
    {"v{w:int}.x", "/v", ".x/5"},
    {"{w:uuid}", "/", "/5"},
    {"v{w:uuid}.x", "/v", ".x/5"},
  };
  for (size_t i = 0; i < COUNT(kinds); i++) {
    test_length_and_routes_add_up(ranges, kinds[i].slot, kinds[i].before, kinds[i].after);
  }

  test_length_and_routes_add_up(branches, NULL, "/a/a/a/a/a/a/a/a/", "/5");
}

int main(void) {
  setbuf(stdout, NULL);
  test_digits_cost_what_letters_do();
  test_slashes_cost_what_they_do_with_one_route();
  test_each_kind_of_table();
  return failures > 0;
}
