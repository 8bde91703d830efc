#!/bin/sh
# Times the library from C: how the cost of adding routes grows, and what a long segment costs. It
# leaves out the sanitizers, whose own cost would hide the library's.
set -eu

stet build --lib c routes.stet -o dist/timing

for name in test_growth test_long_segments; do
  cc -O2 -Wall -Wextra -Werror -iquote dist/timing "hosts/c/$name.c" dist/timing/libroutes.a \
    -pthread -o "dist/$name"
  timeout 120 "dist/$name"
done
