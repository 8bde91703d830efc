// Checks which calls need random bytes. The library asks for them once in a process, so each test
// has a process of its own.
#undef NDEBUG
#include <assert.h>
#include <errno.h>
#include <pthread.h>
#include <signal.h>
#include <stdio.h>
#include <sys/resource.h>
#include <sys/wait.h>
#include <unistd.h>
#include "literals.h"

#define EQUALS(s, expected) ((s).size == strlen(expected) && !memcmp((s).data, expected, (s).size))

enum { MOST_PAGES = 100, ROOM = 32 };

static bool is_refused;
static routes_Router router;
static int pages;

// The library is linked with this in place of the system's.
int getentropy(void *bytes, size_t size) {
  if (is_refused) {
    errno = EPERM;
    return -1;
  }

  for (size_t i = 0; i < size; i++) ((uint8_t *)bytes)[i] = 37 * i + 11;
  return 0;
}

static void add_pages(void) {
  routes_Router_new(&router);
  for (int page = 1; page <= pages; page++) {
    char pattern[ROOM], name[ROOM];
    routes_Route route = ROUTE("GET", "", page, "");
    route.pattern = (routes_Text){pattern, sprintf(pattern, "/page%d/{x}", page), 0};
    route.name = (routes_Text){name, sprintf(name, "p%d", page), 0};
    assert(routes_Router_add(&router, (routes_RouteSlice){&route, 1}).kind ==
           routes_NothingOrRefusal_ok);
  }
}

static void visit(int page) {
  char path[ROOM], name[ROOM];
  sprintf(path, "/page%d/a", page);
  sprintf(name, "p%d", page);
  routes_Param params[] = {TEXT_PARAM("x", "a")};
  routes_Outcome get = routes_Router_find(&router, BYTES("GET"), BYTES(path));
  routes_Outcome head = routes_Router_find(&router, BYTES("HEAD"), BYTES(path));
  routes_Outcome put = routes_Router_find(&router, BYTES("PUT"), BYTES(path));
  routes_TextOrBadLink link = routes_Router_link(&router, BYTES(name), PARAMS(params));
  if (page > pages) {
    assert(get.kind == routes_Outcome_not_found && head.kind == get.kind && put.kind == get.kind);
    assert(link.kind == routes_TextOrBadLink_failed);
    assert(link.failed.kind == routes_BadLink_unknown_route);
    return;
  }

  assert(get.kind == routes_Outcome_found && EQUALS(get.found.name, name));
  assert(head.kind == routes_Outcome_found && EQUALS(head.found.name, name));
  assert(put.kind == routes_Outcome_wrong_method && put.wrong_method.size == 2);
  assert(EQUALS(put.wrong_method.data[0], "GET") && EQUALS(put.wrong_method.data[1], "HEAD"));
  assert(link.kind == routes_TextOrBadLink_ok && EQUALS(link.ok, path));
  routes_drop_Text(&link.ok);
  routes_drop_Outcome(&put);
  routes_drop_Outcome(&head);
  routes_drop_Outcome(&get);
}

// It also visits one page that isn't there.
static void *visit_all(void *unused) {
  for (int page = 1; page <= pages + 1; page++) visit(page);
  return unused;
}

static void serve_in_a_sandbox(void) {
  add_pages();
  is_refused = true;
  visit_all(NULL);
  pthread_t thread;
  assert(pthread_create(&thread, NULL, visit_all, NULL) == 0 && pthread_join(thread, NULL) == 0);
  routes_drop_Router(&router);
}

static void add_in_a_sandbox(void) {
  // This abort is expected, so it leaves no message and no core file.
  close(STDERR_FILENO);
  setrlimit(RLIMIT_CORE, &(struct rlimit){0, 0});
  is_refused = true;
  add_pages();
}

static int status_of(void test(void)) {
  pid_t child = fork();
  assert(child >= 0);
  if (child == 0) {
    test();
    _exit(0);
  }

  int status;
  assert(waitpid(child, &status, 0) == child);
  return status;
}

int main(void) {
  // A small router matters too, since its process has never had any random bytes.
  for (pages = 0; pages <= MOST_PAGES; pages++) assert(status_of(serve_in_a_sandbox) == 0);

  // This shows that the refusal reaches the library.
  pages = MOST_PAGES;
  int status = status_of(add_in_a_sandbox);
  assert(WIFSIGNALED(status) && WTERMSIG(status) == SIGABRT);
}
