#!/bin/sh
# Builds the library for C++, and runs the editor's tests. It runs in the package's folder.
set -eu

stet build --lib c engrave.stet -o dist/c
cc -O2 -c dist/c/engrave_rt.c -o dist/engrave_rt.o
compile() {
  c++ -std=c++20 -Wall -Wextra -Werror -fvisibility=hidden -isystem dist/c "$@" dist/engrave_rt.o dist/c/libengrave.a -pthread -lm
}

compile editor/main.cpp -o dist/editor &
editor_build=$!

# The sanitizers catch a handle or a layout that the wrapper frees twice, or never.
compile editor/tests.cpp -fsanitize=address,undefined -fno-sanitize-recover=all -o dist/tests
dist/tests

wait "$editor_build"
for piece in editor/pieces/*.txt; do
  dist/editor "$piece" > "dist/$(basename "$piece" .txt).svg"
done
grep -q '</svg>' dist/evening.svg

# A page that's too narrow draws nothing, and says why.
status=0
dist/editor editor/pieces/evening.txt 500 > dist/narrow.svg 2> dist/narrow.log || status=$?
test "$status" = 1
test ! -s dist/narrow.svg
grep -q "needs a page that's" dist/narrow.log

# So does a file with a word that would be dropped, and it gives the line.
printf 'plain 1\n| g4/1\n| g4/2 bass g3 & g4 alto g4\n' > dist/clefs.txt
status=0
dist/editor dist/clefs.txt > dist/clefs.svg 2> dist/clefs.log || status=$?
test "$status" = 1
test ! -s dist/clefs.svg
grep -q "line 3: two different clefs for the same moment" dist/clefs.log

# A count comes after the width. Each of the hymn's systems opens with a line from x = 840 to 856.
hymn_systems() {
  dist/editor editor/pieces/lantern.txt "$@" | grep -Ec 'points="840,[0-9]+ 856,'
}
test "$(hymn_systems 10500)" = 2
test "$(hymn_systems 10500 4)" = 3
test "$(hymn_systems 10500 3)" = 4

# A bad count draws nothing, and says why. This takes the count, the exit status and the reason.
refuses_count() {
  status=0
  dist/editor editor/pieces/lantern.txt 10500 "$1" > dist/count.svg 2> dist/count.log || status=$?
  test "$status" = "$2"
  test ! -s dist/count.svg
  grep -qF "the count of measures to a system has to be $3" dist/count.log
}
for count in 0 -1 1000; do
  refuses_count "$count" 1 "1 to 999, not $count"
done
for count in four 2.5 4x '' 99999999999999999999; do
  refuses_count "$count" 2 "a whole number from 1 to 999, not '$count'"
done

# Music without words is drawn just as it was before there were any.
test "$(cksum < dist/evening.svg)" = "397562619 191232"
test "$(cksum < dist/thicket.svg)" = "2864686731 103266"

# With no count, the hymn is drawn just as it was before there were counts.
test "$(cksum < dist/lantern.svg)" = "1789731734 63646"

# Syllables are real text, in a picture that's well formed.
printf 'plain 1\n| g4/2 a4 : Göt- <&>\n' > dist/letters.txt
dist/editor dist/letters.txt > dist/letters.svg
python3 - <<'END'
from xml.etree import ElementTree

def texts(path):
    found = ElementTree.parse(path).iter("{http://www.w3.org/2000/svg}text")
    return [(each.text, each.get("textLength")) for each in found]

assert texts("dist/letters.svg") == [("Göt", "300"), ("<&>", "300")]
assert {("lan", "300"), ("morn", "400")} <= set(texts("dist/lantern.svg"))
END
