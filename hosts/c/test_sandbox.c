// Checks which calls need random bytes. The library asks for them once in a process, so each test
// has a process of its own.
#include <errno.h>
#include <pthread.h>
#include <signal.h>
#include <sys/resource.h>
#include <sys/wait.h>
#include <unistd.h>
#include "testing.h"

enum { MOST_PAGES = 100 };

typedef struct { routes_Router router; int pages; } Site;

static bool is_refused;

// The library is linked with this in place of the system's.
int getentropy(void *bytes, size_t size) {
  if (is_refused) {
    errno = EPERM;
    return -1;
  }

  for (size_t i = 0; i < size; i++) ((uint8_t *)bytes)[i] = 37 * i + 11;
  return 0;
}

static void page_pattern(char *pattern, int page, const void *unused) {
  (void)unused;
  sprintf(pattern, "/page%d/{x}", page);
}

static void visit(const Site *site, int page) {
  const routes_Router *router = &site->router;
  char path[ROOM], name[ROOM];
  sprintf(path, "/page%d/a", page);
  sprintf(name, "r%d", page);
  routes_Param params[] = {TEXT_PARAM("x", "a")};
  routes_Outcome get = routes_Router_find(router, BYTES("GET"), BYTES(path));
  routes_Outcome head = routes_Router_find(router, BYTES("HEAD"), BYTES(path));
  routes_Outcome put = routes_Router_find(router, BYTES("PUT"), BYTES(path));
  routes_TextOrBadLink link = routes_Router_link(router, BYTES(name), PARAMS(params));
  if (page >= site->pages) {
    assert(get.kind == routes_Outcome_not_found && head.kind == get.kind && put.kind == get.kind);
    assert(link.kind == routes_TextOrBadLink_failed);
    assert(link.failed.kind == routes_BadLink_unknown_route);
    return;
  }

  assert(get.kind == routes_Outcome_found && EQUALS(get.found.name, name));
  assert(head.kind == routes_Outcome_found && EQUALS(head.found.name, name));
  assert(put.kind == routes_Outcome_wrong_method && put.wrong_method.size == 2);
  assert(EQUALS(put.wrong_method.data[0], "GET") && EQUALS(put.wrong_method.data[1], "HEAD"));
  assert(link.kind == routes_TextOrBadLink_ok && EQUALS(link.ok, path));
  routes_drop_Text(&link.ok);
  routes_drop_Outcome(&put);
  routes_drop_Outcome(&head);
  routes_drop_Outcome(&get);
}

// It also visits one page that isn't there.
static void *visit_all(void *site) {
  for (int page = 0; page <= ((Site *)site)->pages; page++) visit(site, page);
  return NULL;
}

static void serve_in_a_sandbox(int pages) {
  Site site = {.pages = pages};
  new_numbered_router(&site.router, pages, page_pattern, NULL);
  is_refused = true;
  visit_all(&site);
  pthread_t thread;
  assert(pthread_create(&thread, NULL, visit_all, &site) == 0 && pthread_join(thread, NULL) == 0);
  routes_drop_Router(&site.router);
}

static void add_in_a_sandbox(int pages) {
  // This abort is expected, so it leaves no message and no core file.
  close(STDERR_FILENO);
  setrlimit(RLIMIT_CORE, &(struct rlimit){0, 0});
  is_refused = true;
  routes_Router router;
  new_numbered_router(&router, pages, page_pattern, NULL);
}

static int status_of(void test(int pages), int pages) {
  pid_t child = fork();
  assert(child >= 0);
  if (child == 0) {
    test(pages);
    _exit(0);
  }

  int status;
  assert(waitpid(child, &status, 0) == child);
  return status;
}

int main(void) {
  // A small router matters too, since its process has never had any random bytes.
  for (int pages = 0; pages <= MOST_PAGES; pages++) {
    assert(status_of(serve_in_a_sandbox, pages) == 0);
  }

  // This shows that the refusal reaches the library.
  int status = status_of(add_in_a_sandbox, MOST_PAGES);
  assert(WIFSIGNALED(status) && WTERMSIG(status) == SIGABRT);
}
