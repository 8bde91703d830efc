#!/bin/sh
# Builds the library for C, and runs its C callers. It runs in the package's folder.
set -eu

stet build --lib c routes.stet -o dist/c

# Builds dist/NAME from NAME.c, which is in hosts/c unless another folder is given.
compile() {
  cc -g -O1 -Wall -Wextra -Werror -fsanitize=address,undefined -fno-sanitize-recover=all \
    -iquote dist/c -iquote hosts/c "${2:-hosts/c}/$1.c" dist/c/routes_rt.c dist/c/libroutes.a \
    -pthread -o "dist/$1"
}

compile test_routes
dist/test_routes

compile test_sandbox
dist/test_sandbox

# Prints the README's block that's fenced with this word.
readme_block() {
  sed -n '/^```'"$1"'$/,/^```$/p' README.md | sed '/^```/d'
}

# The README's example prints what's shown below it.
readme_block c > dist/example.c
compile example dist
dist/example > dist/example.txt
readme_block output | diff - dist/example.txt

# This takes a few seconds, and would take minutes if each route were compared with all the others.
compile bench
timeout 60 dist/bench 200000

# Each line of a session is a request, in which \0 and three octal digits is a byte, and then its
# response.
play() {
  sed 's/ *=> .*//' "$1" | while read -r request; do printf '%b\n' "$request"; done |
    dist/demo > dist/responses.txt
  sed 's/.* => //' "$1" | diff -a - dist/responses.txt
}

compile demo
play hosts/c/demo_session.txt

# Whatever byte is in a method or a path, the response is to the whole of it.
for byte in $(seq 0 255); do
  case $byte in
    10 | 13 | 32) continue ;;                    # These end a word.
    35 | 63) response='200 handler 4 year=7' ;;  # A fragment or a query.
    0 | 37 | 12[89] | 1[3-9]? | 2??) response=400 ;;
    *) response=404 ;;
  esac
  printf 'GET /archive/7\\0%03ox => %s\n' "$byte" "$response"
  printf 'GET\\0%03oX / => 405 Allow: GET, HEAD\n' "$byte"
  printf 'HEAD\\0%03o / => 405 Allow: GET, HEAD\n' "$byte"
done > dist/raw_bytes.txt
play dist/raw_bytes.txt

# Whatever character is in a value, the response is one line of visible ASCII that shows the value,
# and where it ends.
for byte in $(seq 1 127); do
  escaped=$(printf '%%%02X' "$byte")
  case $byte in
    ? | [12]? | 3[0-2] | 37 | 60 | 62 | 127) shown=$escaped ;;  # Controls, a space, %, < and >.
    *) shown=$(printf '%b' "$(printf '\\0%03o' "$byte")") ;;
  esac
  printf 'GET /users/a%s => 200 handler 2 who=<a%s>\n' "$escaped" "$shown"
  printf 'GET /files/a/b%s%%C2%%85 => 200 handler 5 file=<a><b%s%%C2%%85>\n' "$escaped" "$shown"
done > dist/values.txt
play dist/values.txt
