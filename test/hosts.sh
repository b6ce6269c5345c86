#!/bin/sh
# Builds the library for C++, and runs the editor's tests. It runs in the package's folder.
set -eu

stet build --lib c engrave.stet -o dist/c
cc -O2 -c dist/c/engrave_rt.c -o dist/engrave_rt.o
compile() {
  c++ -std=c++20 -Wall -Wextra -Werror -fvisibility=hidden -isystem dist/c "$@" dist/engrave_rt.o dist/c/libengrave.a -pthread -lm
}

compile editor/main.cpp -o dist/editor &
editor_build=$!

# The sanitizers catch a handle or a layout that the wrapper frees twice, or never.
compile editor/tests.cpp -fsanitize=address,undefined -fno-sanitize-recover=all -o dist/tests
dist/tests

wait "$editor_build"
for piece in editor/pieces/*.txt; do
  dist/editor "$piece" > "dist/$(basename "$piece" .txt).svg"
done
grep -q '</svg>' dist/evening.svg

# The checksums guard every stroke of the samples' pictures, so that no symbol moves unnoticed. If
# one is meant to, look at the new picture before you put its checksum here.
test "$(cksum < dist/evening.svg)" = "397562619 191232"
test "$(cksum < dist/thicket.svg)" = "2864686731 103266"
test "$(cksum < dist/lantern.svg)" = "1789731734 63646"

# A count comes after the width. Each of the hymn's systems opens with a line from x = 840 to 856.
hymn_systems() {
  dist/editor editor/pieces/lantern.txt "$@" | grep -Ec 'points="840,[0-9]+ 856,'
}
test "$(hymn_systems 10500)" = 2
test "$(hymn_systems 10500 4)" = 3
test "$(hymn_systems 10500 3)" = 4

# Checks that the editor draws nothing, and says why. This takes the exit status, the reason and then
# the editor's arguments.
refuses() {
  expected=$1 reason=$2 status=0
  shift 2
  dist/editor "$@" > dist/refused.svg 2> dist/refused.log || status=$?
  test "$status" = "$expected"
  test ! -s dist/refused.svg
  grep -qF "$reason" dist/refused.log
}

refuses 2 "usage: editor PIECE"
refuses 2 "usage: editor PIECE" editor/pieces/evening.txt 0
refuses 1 "can't open the file" dist/no-such-piece.txt
refuses 1 "needs a page that's" editor/pieces/evening.txt 500

bad_count="the count of measures to a system has to be"
for count in 0 -1 1000; do
  refuses 1 "$bad_count 1 to 999, not $count" editor/pieces/lantern.txt 10500 "$count"
done
for count in four 2.5 4x '' 99999999999999999999; do
  refuses 2 "$bad_count a whole number from 1 to 999, not '$count'" editor/pieces/lantern.txt 10500 "$count"
done

# This takes the reason, and then the file's lines.
refuses_piece() {
  why=$1
  shift
  printf '%s\n' "$@" > dist/refused.txt
  refuses 1 "$why" dist/refused.txt
}

refuses_piece "line 1: the music comes before any staves" '| g4/1'
refuses_piece "line 2: can't read 'ending'" 'plain 1' 'ending'
refuses_piece "line 2: can't read ')'" 'plain 1' '| c5/4 )'
refuses_piece "line 3: two different clefs for the same moment" 'plain 1' '| g4/1' '| g4/2 bass g3 & g4 alto g4'
refuses_piece "measure 2: voice 1 of staff 1 has a tuplet that's out of place, or has a number outside 1 to 24" \
  'plain 1' '| g4/1' '| 3:2( c5/8 c5'

# Syllables are real text, in a picture that's well formed.
printf 'plain 1\n| g4/2 a4 : Göt- <&>\n' > dist/letters.txt
dist/editor dist/letters.txt > dist/letters.svg
python3 - <<'END'
from xml.etree import ElementTree

def texts(path):
    found = ElementTree.parse(path).iter("{http://www.w3.org/2000/svg}text")
    return [(each.text, each.get("textLength")) for each in found]

assert texts("dist/letters.svg") == [("Göt", "300"), ("<&>", "300")]
assert {("lan", "300"), ("morn", "400")} <= set(texts("dist/lantern.svg"))
END
