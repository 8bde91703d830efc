#!/bin/sh
# Times adding routes from C, without the sanitizers, whose own cost would hide the library's.
set -eu

stet build --lib c routes.stet -o dist/growth
cc -O2 -Wall -Wextra -Werror -iquote dist/growth hosts/c/test_growth.c dist/growth/libroutes.a \
  -pthread -o dist/test_growth
dist/test_growth
