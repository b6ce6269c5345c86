#!/bin/sh
# Builds the library for C++, and runs the editor's tests. It runs in the package's folder.
set -eu

stet build --lib c engrave.stet -o dist/c
cc -O2 -c dist/c/engrave_rt.c -o dist/engrave_rt.o
compile() {
  c++ -std=c++20 -Wall -Wextra -Werror -fvisibility=hidden -isystem dist/c "$@" dist/engrave_rt.o dist/c/libengrave.a -pthread -lm
}

compile editor/main.cpp -o dist/editor &
editor_build=$!

# The sanitizers catch a handle or a layout that the wrapper frees twice, or never.
compile editor/tests.cpp -fsanitize=address,undefined -fno-sanitize-recover=all -o dist/tests
dist/tests

wait "$editor_build"
for piece in editor/pieces/*.txt; do
  dist/editor "$piece" > "dist/$(basename "$piece" .txt).svg"
done
grep -q '</svg>' dist/evening.svg

# A page that's too narrow draws nothing, and says why.
status=0
dist/editor editor/pieces/evening.txt 500 > dist/narrow.svg 2> dist/narrow.log || status=$?
test "$status" = 1
test ! -s dist/narrow.svg
grep -q "needs a page that's" dist/narrow.log
