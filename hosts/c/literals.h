// Passes C strings to the library, which reads them in place. Each macro evaluates its arguments
// more than once.
#ifndef LITERALS_H
#define LITERALS_H

#include <string.h>
#include "routes.h"

#define BYTES(s) ((routes_Bytes){(const uint8_t *)(s), strlen(s)})
#define STR(s) ((routes_Str){(s), strlen(s)})
#define COUNT(array) (sizeof(array) / sizeof *(array))

// An entry in a table of routes. Its strings have to be literals, so that the table can be static.
#define LITERAL(s) {"" s, sizeof(s) - 1, 0}
#define ROUTE(method_, pattern_, handler_, name_) \
  {.method = LITERAL(method_), .pattern = LITERAL(pattern_), .handler = (handler_), \
   .name = LITERAL(name_)}
#define ROUTES(array) ((routes_RouteSlice){(array), COUNT(array)})

// The parameters of a link. Their names have to be literals too.
#define PARAM_NAME(s) {(uint8_t *)"" s, sizeof(s) - 1, 0}
#define INT_PARAM(name_, n) {PARAM_NAME(name_), {.kind = routes_Value_int, .int_ = (n)}}
#define TEXT_PARAM(name_, s) \
  {PARAM_NAME(name_), {.kind = routes_Value_text, .text = {(uint8_t *)(s), strlen(s), 0}}}
#define PARAMS(array) ((routes_ParamSlice){(array), COUNT(array)})

// The arguments for printf's %.*s, since the library's strings don't end with a zero byte.
#define PRINTED(s) (int)(s).size, (const char *)(s).data

#endif
