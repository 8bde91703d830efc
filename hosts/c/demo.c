// The routing of a small web daemon. Standard input stands in for its sockets: it reads lines such
// as "GET /users/ann", and prints a line for each response.
#include <inttypes.h>
#include <stdio.h>
#include <stdlib.h>
#include "literals.h"

enum {
  HOME, MY_PROFILE, PROFILE, FIND_USER, ARCHIVE, FILES, LIST_POSTS, ADD_POST, SHOW_POST, REPORT,
  FILE_SIZE
};

static const routes_Route site_routes[] = {
  ROUTE("GET", "/", HOME, "home"),
  ROUTE("GET", "/users/{who}", PROFILE, "profile"),
  ROUTE("GET", "/users/me", MY_PROFILE, ""),
  ROUTE("GET", "/find/{who}", FIND_USER, ""),
  ROUTE("GET", "/archive/{year:int}[/{month:1..12}]", ARCHIVE, "archive"),
  ROUTE("GET", "/files/{file:rest}", FILES, "file"),
  ROUTE("HEAD", "/files/{file:rest}", FILE_SIZE, ""),  // Elsewhere, the GET routes answer HEAD.
  ROUTE("GET", "/reports/{id:int}.csv", REPORT, "report"),
};

static const routes_Route post_routes[] = {
  ROUTE("GET", "/", LIST_POSTS, "list"),
  ROUTE("POST", "/", ADD_POST, ""),
  ROUTE("GET", "/{id:1..}", SHOW_POST, "show"),
};

static void exit_if_refused(routes_NothingOrRefusal added) {
  if (added.kind == routes_NothingOrRefusal_ok) return;
  routes_Text message = routes_refusal_message(&added.failed);
  fprintf(stderr, "%.*s\n", PRINTED(message));
  routes_drop_Text(&message);
  routes_drop_Refusal(&added.failed);
  exit(1);
}

// A value is decoded, and may hold a line break or any other character that its sender chose. So it
// has to be escaped for wherever it goes, which here is between < and > in a line of ASCII.
static void print_value(routes_U8List value) {
  putchar('<');
  for (size_t i = 0; i < value.size; i++) {
    uint8_t byte = value.data[i];
    if (byte > ' ' && byte <= '~' && !strchr("%<>", byte)) putchar(byte);
    else printf("%%%02X", byte);
  }
  putchar('>');
}

// A real daemon would switch on the handler here, and leave the body out if the method is HEAD.
static void describe(const routes_Match *match) {
  printf("200 handler %" PRId64, match->handler);
  for (size_t i = 0; i < match->params.size; i++) {
    const routes_Param *param = &match->params.data[i];
    printf(" %.*s=", PRINTED(param->name));
    switch (param->value.kind) {
    case routes_Value_int:
      printf("%" PRId64, param->value.int_);
      break;
    case routes_Value_text:
      print_value(param->value.text);
      break;
    case routes_Value_segments:
      for (size_t at = 0; at < param->value.segments.size; at++) {
        print_value(param->value.segments.data[at]);
      }
      break;
    }
  }
  putchar('\n');
}

static void redirect_to_profile(const routes_Router *router, const routes_Match *match) {
  routes_ParamSlice params = {match->params.data, match->params.size};
  routes_TextOrBadLink link = routes_Router_link(router, BYTES("profile"), params);
  if (link.kind == routes_TextOrBadLink_ok) {
    printf("303 Location: %.*s\n", PRINTED(link.ok));
    routes_drop_Text(&link.ok);
  } else {
    routes_Text message = routes_link_message(&link.failed);
    printf("404 no link: %.*s\n", PRINTED(message));
    routes_drop_Text(&message);
    routes_drop_BadLink(&link.failed);
  }
}

static void respond(const routes_Router *router, routes_Bytes method, routes_Bytes target) {
  routes_Outcome outcome = routes_Router_find(router, method, target);
  switch (outcome.kind) {
  case routes_Outcome_found:
    if (outcome.found.handler == FIND_USER) redirect_to_profile(router, &outcome.found);
    else describe(&outcome.found);
    break;
  case routes_Outcome_wrong_method:
    printf("405 Allow:");
    for (size_t i = 0; i < outcome.wrong_method.size; i++) {
      printf("%s %.*s", i ? "," : "", PRINTED(outcome.wrong_method.data[i]));
    }
    putchar('\n');
    break;
  case routes_Outcome_not_found:
    puts("404");
    break;
  case routes_Outcome_bad_path:
    puts("400");
    break;
  }
  routes_drop_Outcome(&outcome);
}

static bool is_separator(char c) { return c == ' ' || c == '\r' || c == '\n'; }

// Moves `at` past the next word, which is empty if there's none. A request may hold a zero byte, so
// strtok, strlen or BYTES would cut it short, and the router would never see the rest.
static routes_Bytes next_word(const char **at, const char *end) {
  while (*at < end && is_separator(**at)) ++*at;
  const char *start = *at;
  while (*at < end && !is_separator(**at)) ++*at;
  return (routes_Bytes){(const uint8_t *)start, *at - start};
}

int main(void) {
  routes_Router router, posts;
  routes_Router_new(&router);
  routes_Router_new(&posts);
  exit_if_refused(routes_Router_add(&router, ROUTES(site_routes)));
  exit_if_refused(routes_Router_add(&posts, ROUTES(post_routes)));
  exit_if_refused(routes_Router_mount(&router, STR("/users/{who}/posts"), STR("posts."), &posts));
  routes_drop_Router(&posts);

  char *line = NULL;
  size_t capacity = 0;
  for (ssize_t size; (size = getline(&line, &capacity, stdin)) >= 0;) {
    const char *at = line;
    routes_Bytes method = next_word(&at, line + size);
    routes_Bytes target = next_word(&at, line + size);
    respond(&router, method, target);
  }

  free(line);
  routes_drop_Router(&router);
}
