#!/bin/sh
# Times the library from C, without the sanitizers, whose own cost would hide the library's.
set -eu

stet build --lib c routes.stet -o dist/growth

for name in test_growth test_long_segments; do
  cc -O2 -Wall -Wextra -Werror -iquote dist/growth "hosts/c/$name.c" dist/growth/libroutes.a \
    -pthread -o "dist/$name"
  timeout 120 "dist/$name"
done
