// Calls each export from C. It's built with sanitizers, so a leak fails it too.
#include <ctype.h>
#include <pthread.h>
#include "testing.h"

enum { ME = 10, USER, POST, DELETE_POST, FILES, PICTURE };

static const routes_Route site[] = {
  ROUTE("GET", "/users/{who}", USER, "user"),
  ROUTE("GET", "/users/me", ME, "me"),
  ROUTE("GET", "/users/{who}/posts/{id:int}", POST, "post"),
  ROUTE("DELETE", "/users/{who}/posts/{id:int}", DELETE_POST, ""),
  ROUTE("GET", "/files/{file:rest}", FILES, "file"),
  ROUTE("GET", "/@{who}.png", PICTURE, "picture"),
};

static void test_values(const routes_Router *router, const char *method) {
  routes_Outcome got = routes_Router_find(router, BYTES(method), BYTES("/users/a%2Fb/posts/-7?x"));
  assert(got.kind == routes_Outcome_found && got.found.handler == POST);
  assert(got.found.params.size == 2);
  const routes_Param *who = &got.found.params.data[0], *id = who + 1;
  assert(EQUALS(who->name, "who") && who->value.kind == routes_Value_text);
  assert(EQUALS(who->value.text, "a/b"));
  assert(EQUALS(id->name, "id") && id->value.kind == routes_Value_int && id->value.int_ == -7);
  routes_drop_Outcome(&got);

  got = routes_Router_find(router, BYTES(method), BYTES("/files/a%2fb/c"));
  assert(got.kind == routes_Outcome_found && got.found.handler == FILES);
  const routes_Value *file = &got.found.params.data[0].value;
  assert(file->kind == routes_Value_segments && file->segments.size == 2);
  assert(EQUALS(file->segments.data[0], "a/b") && EQUALS(file->segments.data[1], "c"));
  routes_drop_Outcome(&got);
}

static void test_misses(const routes_Router *router) {
  routes_Outcome got = routes_Router_find(router, BYTES("\xff"), BYTES("/users/ann/posts/1"));
  assert(got.kind == routes_Outcome_wrong_method && got.wrong_method.size == 3);
  assert(EQUALS(got.wrong_method.data[0], "DELETE") && EQUALS(got.wrong_method.data[1], "GET"));
  assert(EQUALS(got.wrong_method.data[2], "HEAD"));
  routes_drop_Outcome(&got);

  got = routes_Router_find(router, BYTES("GET"), BYTES("/users/ann/posts/one"));
  assert(got.kind == routes_Outcome_not_found);
  got = routes_Router_find(router, BYTES("GET"), BYTES("/files/\xc0\xaf"));
  assert(got.kind == routes_Outcome_bad_path && got.bad_path == routes_BadPath_not_utf8);
  got = routes_Router_find(router, (routes_Bytes){0}, (routes_Bytes){0});
  assert(got.kind == routes_Outcome_bad_path && got.bad_path == routes_BadPath_no_leading_slash);
}

static void test_tie(routes_Router *router) {
  static const routes_Route tying[] = {ROUTE("GET", "/{section}/me/posts/{more:rest}", 0, "")};
  routes_NothingOrRefusal added = routes_Router_add(router, ROUTES(tying));
  assert(added.kind == routes_NothingOrRefusal_failed && added.failed.kind == routes_Refusal_tie);
  assert(added.failed.tie.earlier.handler == POST);
  assert(EQUALS(added.failed.tie.path, "/users/me/posts/1"));

  routes_Text message = routes_refusal_message(&added.failed);
  assert(EQUALS(message, "GET /{section}/me/posts/{more:rest} ties with "
                         "/users/{who}/posts/{id:int}: both fit /users/me/posts/1"));
  routes_drop_Text(&message);
  routes_drop_Refusal(&added.failed);
}

// Checks the refusal's message, and frees the refusal.
static void expect_message(routes_TextOrBadLink *link, const char *expected) {
  assert(link->kind == routes_TextOrBadLink_failed);
  routes_Text message = routes_link_message(&link->failed);
  assert(EQUALS(message, expected));
  routes_drop_Text(&message);
  routes_drop_BadLink(&link->failed);
}

static void test_links(const routes_Router *router) {
  routes_Param post[] = {INT_PARAM("id", 7), TEXT_PARAM("who", "a/b")};
  routes_TextOrBadLink link = routes_Router_link(router, BYTES("post"), PARAMS(post));
  assert(link.kind == routes_TextOrBadLink_ok && EQUALS(link.ok, "/users/a%2Fb/posts/7"));
  routes_drop_Text(&link.ok);

  // A match can be passed straight back, which gives the path's usual spelling.
  routes_Outcome got = routes_Router_find(router, BYTES("GET"), BYTES("/files/%61%2fb/c"));
  routes_ParamSlice params = {got.found.params.data, got.found.params.size};
  link = routes_Router_link(router, got.found.name, params);
  assert(link.kind == routes_TextOrBadLink_ok && EQUALS(link.ok, "/files/a%2Fb/c"));
  routes_drop_Text(&link.ok);
  routes_drop_Outcome(&got);

  routes_Param me[] = {TEXT_PARAM("who", "me")};
  link = routes_Router_link(router, BYTES("user"), PARAMS(me));
  assert(link.kind == routes_TextOrBadLink_failed && link.failed.kind == routes_BadLink_shadowed);
  expect_message(&link, "the path would go to /users/me");

  routes_Param garbled[] = {TEXT_PARAM("who", "\xff")};
  link = routes_Router_link(router, BYTES("user"), PARAMS(garbled));
  assert(link.kind == routes_TextOrBadLink_failed && link.failed.kind == routes_BadLink_bad_path);
}

static void test_an_odd_name_is_refused_as_unknown(const routes_Router *router) {
  routes_Param ann[] = {TEXT_PARAM("who", "ann")};
  routes_TextOrBadLink link = routes_Router_link(router, BYTES("\xff"), PARAMS(ann));
  expect_message(&link, "no route has that name");

  link = routes_Router_link(router, BYTES("user"), PARAMS(ann));
  assert(link.kind == routes_TextOrBadLink_ok && EQUALS(link.ok, "/users/ann"));
  routes_drop_Text(&link.ok);

  routes_Param extra[] = {TEXT_PARAM("who", "ann"), TEXT_PARAM("\xff", "1")};
  link = routes_Router_link(router, BYTES("user"), PARAMS(extra));
  assert(link.kind == routes_TextOrBadLink_failed);
  assert(link.failed.kind == routes_BadLink_unknown_param);
  assert(EQUALS(link.failed.unknown_param, "\xff"));
  expect_message(&link, "the route has no parameter called %FF");

  routes_Param two_lines[] = {TEXT_PARAM("who", "ann"), TEXT_PARAM("a\nb", "1")};
  link = routes_Router_link(router, BYTES("user"), PARAMS(two_lines));
  expect_message(&link, "the route has no parameter called a%0Ab");

  routes_Param plain[] = {TEXT_PARAM("who", "ann"), INT_PARAM("page_no", 1)};
  link = routes_Router_link(router, BYTES("user"), PARAMS(plain));
  expect_message(&link, "the route has no parameter called page_no");
}

static void try_as_request(const routes_Router *router, routes_Bytes odd) {
  routes_Outcome got = routes_Router_find(router, odd, BYTES("/users/ann"));
  assert(got.kind == routes_Outcome_wrong_method);
  routes_drop_Outcome(&got);
  got = routes_Router_find(router, BYTES("GET"), odd);
  assert(got.kind == routes_Outcome_not_found || got.kind == routes_Outcome_bad_path);
}

static void try_as_name(const routes_Router *router, routes_Bytes odd) {
  routes_Param params[] = {TEXT_PARAM("who", "ann"), INT_PARAM("", 1)};
  params[1].name = (routes_U8List){(uint8_t *)odd.data, odd.size, 0};

  routes_TextOrBadLink link = routes_Router_link(router, odd, PARAMS(params));
  assert(link.kind == routes_TextOrBadLink_failed);
  bool is_me = odd.size == 2 && !memcmp(odd.data, "me", 2);
  assert(link.failed.kind == (is_me ? routes_BadLink_unknown_param : routes_BadLink_unknown_route));
  routes_drop_BadLink(&link.failed);

  link = routes_Router_link(router, BYTES("user"), PARAMS(params));
  assert(link.kind == routes_TextOrBadLink_failed);
  assert(link.failed.kind == routes_BadLink_unknown_param);
  assert(link.failed.unknown_param.size == odd.size);
  assert(!odd.size || !memcmp(link.failed.unknown_param.data, odd.data, odd.size));

  char expected[80] = "the route has no parameter called ";
  for (size_t i = 0; i < odd.size; i++) {
    uint8_t byte = odd.data[i];
    bool is_kept = isalnum(byte) || (byte && strchr("-._~@:", byte));
    sprintf(expected + strlen(expected), is_kept ? "%c" : "%%%02X", byte);
  }
  expect_message(&link, expected);
}

// The link is refused, or else the request for it is found.
static void try_link(const routes_Router *router, const char *name, routes_Param param) {
  routes_ParamSlice params = {&param, 1};
  routes_TextOrBadLink link = routes_Router_link(router, BYTES(name), params);
  if (link.kind == routes_TextOrBadLink_failed) {
    routes_Text message = routes_link_message(&link.failed);
    routes_drop_Text(&message);
    routes_drop_BadLink(&link.failed);
    return;
  }

  routes_Bytes path = {(const uint8_t *)link.ok.data, link.ok.size};
  routes_Outcome got = routes_Router_find(router, BYTES("GET"), path);
  assert(got.kind == routes_Outcome_found && EQUALS(got.found.name, name));
  routes_drop_Outcome(&got);
  routes_drop_Text(&link.ok);
}

static void try_as_value(const routes_Router *router, routes_Bytes odd) {
  routes_U8List value = {(uint8_t *)odd.data, odd.size, 0};
  routes_Param who = TEXT_PARAM("who", ""), file = TEXT_PARAM("file", "");
  who.value.text = value;
  try_link(router, "user", who);
  try_link(router, "picture", who);
  file.value = (routes_Value){.kind = routes_Value_segments, .segments = {&value, 1, 0}};
  try_link(router, "file", file);
}

static void try_everywhere(const routes_Router *router, routes_Bytes odd) {
  try_as_request(router, odd);
  try_as_name(router, odd);
  try_as_value(router, odd);
}

// The C interface tests some types before any Stet code runs, and aborts on a value that doesn't
// fit. No proof sees that, so each string that may come from outside is tried from here.
static void test_no_bytes_abort_a_request_or_a_link(const routes_Router *router) {
  try_everywhere(router, (routes_Bytes){0});
  for (int first = 0; first < 256; first++) {
    try_everywhere(router, (routes_Bytes){(uint8_t[]){first}, 1});
    for (int second = 0; second < 256; second++) {
      try_everywhere(router, (routes_Bytes){(uint8_t[]){first, second}, 2});
    }
  }

  // A surrogate, a number past Unicode's last, and known names with a bad byte beside them.
  const char *longer[] = {"\xed\xa0\x80", "\xf4\x90\x80\x80", "user\xff", "who\xff", "\xffwho"};
  for (size_t i = 0; i < COUNT(longer); i++) try_everywhere(router, BYTES(longer[i]));
}

// Routes and prefixes are the daemon's own writing, so one that isn't UTF-8 stops the call.
static void test_a_route_that_isnt_utf8_panics(const routes_Router *group) {
  static const routes_Route garbled[] = {ROUTE("GET", "/", 0, "\xff")};
  routes_Router router;
  routes_Router_new(&router);
  assert(routes_TRY(NULL, routes_Router_add(&router, ROUTES(garbled))) == routes_PANICKED);
  assert(routes_TRY(NULL, routes_Router_mount(&router, STR("/\xff"), STR(""), group)) ==
         routes_PANICKED);
  routes_drop_Router(&router);
}

static void test_group_outlives_its_source(const routes_Router *group) {
  routes_Router inner, outer;
  routes_Router_new(&inner);
  routes_Router_new(&outer);
  assert(routes_Router_mount(&inner, STR("/v1"), STR("v1."), group).kind ==
         routes_NothingOrRefusal_ok);
  assert(routes_Router_mount(&outer, STR("/{site}"), STR("site."), &inner).kind ==
         routes_NothingOrRefusal_ok);
  routes_drop_Router(&inner);

  routes_Outcome got = routes_Router_find(&outer, BYTES("GET"), BYTES("/blog/v1/users/me"));
  assert(got.kind == routes_Outcome_found && got.found.handler == ME);
  assert(EQUALS(got.found.name, "site.v1.me") && EQUALS(got.found.pattern, "/{site}/v1/users/me"));
  routes_drop_Outcome(&got);
  routes_drop_Router(&outer);
}

static void *use_router(void *router) {
  for (int round = 0; round < 2000; round++) {
    test_values(router, "GET");
    test_values(router, "HEAD");
    test_misses(router);
    test_links(router);
  }
  return NULL;
}

static void test_threads_share_a_router(routes_Router *router) {
  pthread_t threads[4];
  for (size_t i = 0; i < COUNT(threads); i++) {
    assert(pthread_create(&threads[i], NULL, use_router, router) == 0);
  }
  for (size_t i = 0; i < COUNT(threads); i++) assert(pthread_join(threads[i], NULL) == 0);
}

int main(void) {
  routes_Router router;
  routes_Router_new(&router);
  add_routes(&router, ROUTES(site));

  test_tie(&router);
  test_values(&router, "GET");
  test_values(&router, "HEAD");
  test_misses(&router);
  test_links(&router);
  test_no_bytes_abort_a_request_or_a_link(&router);
  test_an_odd_name_is_refused_as_unknown(&router);
  test_a_route_that_isnt_utf8_panics(&router);
  test_group_outlives_its_source(&router);
  test_threads_share_a_router(&router);

  routes_drop_Router(&router);
  puts("The C tests passed.");
}
