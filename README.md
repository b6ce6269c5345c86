# engrave
An engraving library for a score editor in C++. Give it notes, rests, clefs and signatures, a page width and the sizes of your symbols. It spaces the music with springs and rods, breaks it into systems, slopes the beams, stacks the accidentals, and returns a rectangle for every symbol.

It handles any number of staves and voices, chords, dots, ties, tuplets, pickups, changes of clef, key and time, and up to nine verses of words. It has no slurs, dynamics, repeats, grace notes, nested tuplets or beams across staves.

## Try it
editor/ is a small caller that draws a piece with simple shapes. Build the library and the editor, and then open the picture in a browser:

```sh
stet release engrave.stet --lib c -o dist/c
cc -O2 -c dist/c/engrave_rt.c -o dist/engrave_rt.o
c++ -std=c++20 -O2 -fvisibility=hidden -Idist/c editor/main.cpp dist/engrave_rt.o dist/c/libengrave.a -pthread -o dist/editor
dist/editor editor/pieces/evening.txt > dist/evening.svg
dist/editor editor/pieces/lantern.txt > dist/lantern.svg
dist/editor editor/pieces/thicket.txt 8000 > dist/thicket.svg
dist/editor editor/pieces/lantern.txt 10500 4 > dist/phrases.svg
```

The first number is the page's width, in hundredths of a staff space. The second is how many measures go to a system. test/hosts.sh runs the C++ tests.

## Call it
dist/c/engrave.h documents every type and function. editor/engrave.hpp wraps them in classes that free themselves and throw errors. Build this as you did editor/main.cpp, with `-Ieditor`:

```cpp
#include <iostream>

#include "engrave.hpp"
#include "shapes.hpp"

int main() {
  engrave::Font font(shapes::staff_space, shapes::sizes());  // Or your own font's sizes.
  engrave::Score score({{engrave_Joint_plain, 1}});          // One staff.

  engrave_Note f_sharp = {.pitch = {engrave_Letter_f, engrave_Alteration_sharp, 4}};
  engrave::Voice voice = {.events = {{.notes = {f_sharp}, .value = engrave_NoteValue_half}}};
  engrave::Measure measure = {.parts = {{.clef = engrave_Clef_treble, .voices = {voice}}}};
  score.append(measure);

  measure.key = 1;  // After an edit, just lay it out again.
  score.replace(0, measure);

  engrave::Layout layout = score.layout(font, 10500);
  for (const engrave_System &system : layout.systems()) {
    for (const engrave_Symbol &symbol : engrave::items(system.symbols)) {
      bool is_head = symbol.kind.kind == engrave_Kind_glyph && symbol.kind.glyph == engrave_Glyph_half_head;
      if (is_head) std::cout << "a head at " << symbol.rect.left << ", " << symbol.rect.top << '\n';
    }
  }
}
```

- **Pitches are as they sound,** and each measure states its own key, time and clefs. The library works out which signs to print.
- **Each symbol names its measure, staff, voice, event and note,** so a click can find what it stands for. editor/svg.hpp shows how to draw each kind.
- **The editor stacks the systems into pages.** The library gives each one's height.
- **The editor keeps the letters of the words.** Give an event its syllables' verses and widths, as in `.syllables = {{.verse = 1, .width = 300, .connector = engrave_Connector_hyphen}}`, and a voice its `words_side`. Each syllable, hyphen and extender comes back with its syllable's event and verse, even on a later system. A third argument to `engrave::Font` is the height of a line of words. NOTES.md says where they go.
- **For four measures to a system,** call `score.layout(font, 10500, 4)`, or `engrave_Score_layout_by_count` in C. The count is for that one layout. Unless it's from 1 to 999, it's refused with the reason, whatever the score and the page. From the start of the piece, each *phrase* takes that many measures, not counting pickups, and the last takes what's left. A phrase that fits the page is one system. One that doesn't is divided among several, and the next still begins its own.
- **A bad edit is refused,** and leaves the score as it was. So is a page that's too narrow for some measure, with the width that would do, which is the same with a count or without.
- **A number that isn't one of an enumeration's constants** makes the classes throw an error that says which kind it was, in an edit, a new score or a new font. The bare C interface ends the process instead, so check yours first if you call that.
- **A layout starts afresh each time.** 200 measures for choir and piano take about 20 ms, and 5,000 about half a second.

## The editor's files
A line is a comment (`# …`), a setting, or one staff's share of a measure (`| …`). A measure ends when each staff has had its line.

| Write | For |
|-|-|
| `bracket 2`, `brace 2`, `plain 1` | A group of staves. These come first. |
| `key -2`, `time 6/8` | The key, in sharps or flats, and the time from here on |
| `pickup` | The next measure is a pickup. |
| `doubled`, `ending` | The last measure's barline |
| `f#4/8.`, `c4,eb4,g4/2`, `r/4`, `s/4` | A dotted eighth, a chord, a rest and an unprinted skip. Leave out the value to repeat the last one in the file. |
| `g4~`, `f4!` | A tie to the next note, and an accidental as a reminder |
| `3:2( c5/8 d5 e5 )` | A tuplet |
| `&` | Another voice on this staff |
| `treble`, `tenor_treble`, `bass`, `alto`, `tenor` | A clef, for the whole staff from the next event on. At the end of a voice, it's for the next measure. If it's all that a voice has, it's for this one. |
| `g4/4 a4 b4 c5 : A- * men_ : So be it` | Words. After a voice's notes, each lone `:` begins its next verse. Syllables go to its notes in order, and `*` passes over one. A final `-` is a hyphen, and a final `_` an extender. The file is UTF-8, and each code point is one staff space wide. |
| `above`, `below` | Among a voice's notes, the side of the staff that its words are on from this measure on |
| `up`, `down`, `join`, `split` | A voice's stems, and whether the next note shares the last one's beam |

The editor refuses each of these, gives the line's number and the reason, and draws nothing. Saying the same thing twice is allowed, as in `up c5 up c5` or `pickup pickup`.
- A spare word after a setting, as in `doubled pickup`, even if it begins a comment. Only a setting of one word may be repeated on its line.
- Two different directions for the stems, or sides for the words, in one voice of one measure. `automatic` counts as a direction.
- Two different clefs for the same moment on one staff, even if one ends a measure and the other begins the next

## Limits
- **A beamed stem's length is estimated,** since voices get their places before a beam's slope is known. The beam is taken to be as far out as any spacing could put it. With nothing in its way, that's exact for a level beam. For a sloping one it may be past the finished beam's furthest point by the slope and half a space, which is 1.5 spaces at most. Whatever comes within a quarter of a space of that, such as a note, a ledger line or another beam, is taken to push the beam past itself. So a voice may step aside for a beam that ends up just short of it, or of something that leads to it.
- **Words are spaced a measure at a time,** before the line breaks are known. So a measure's last syllable always has room for its hyphen before the barline. If its line goes on in the next measure, it also keeps the gap to a neighbor at that measure's very start, which takes up to 0.28 of a space that may not be needed.
- **Dots** always show which note is long among up to three voices of single notes on different lines or spaces, each with one dot or none. In anything thicker, such as four voices, chords, unisons or double dots, two ways of dotting can look the same. `g4/4. & b4/4 & e4/4 & d5/4` looks like `g4/4 & b4/4. & e4/4 & d5/4`.
- **A pickup's silent staves and voices** get one rest of the pickup's length only if a plain or single-dotted value has that length. Otherwise they keep the whole-measure rest, as under `g4/8 a4/2`. They keep it too if nothing gives the pickup a length, as when every staff is silent.
- **A stem may cross another voice's beam,** as in `b4/8 c4/8 & d5/8. d5/16`. It's only kept off that voice's heads.
- **A tie may cross another voice's symbols** on the way from one of its ends to the other.
- **With three voices, a tie in a unison may look like another voice's.** `b4~/2 b4 & g4 g4 & b4~ b4` looks the same without its first tie.
- **A head may be away from its stem** in a chord like `f4,f#4,g4`, where three heads have to stand side by side.

## What's proved
The proofs are about where things are to go: each measure's place in its system, and the column of each *moment*, which is a time at which a note or a rest begins. That every symbol is then drawn, and drawn in that place, is only tested. So is that notes line up from staff to staff.

These hold for every score, font and page width, with a count or without, in every call that returns:
- **Every measure appears once,** in order. A system's measures are side by side inside it, and it's no wider than the page.
- **No measure is crushed.** Each moment keeps at least the room that was worked out for its duration, at a rate of 2.4 staff spaces for a quarter note. Working out each duration's share is only tested.
- **A page is refused** only if it's narrower than some measure needs on a system of its own, and the refusal names the measure that needs most. The width that it names will do, as will any greater, and any less is refused. That the library doesn't overstate what a measure needs has only example tests.
- **A count is refused** if it's outside 1 to 999, and only then.
- **On one staff of a measure,** the heads, rests, dots, accidentals, flags, ledger lines and small clefs of each moment are wholly to the left of the next moment's. They're inside the measure too, but for the right edge of a clef before the barline, which is only tested.
- **On all the staves of a measure,** a head or a rest begins to the right of those in every earlier column, and by at least a quarter of a space if either has stepped aside. A whole-measure rest is in no column. That each moment has a column of its own, and which symbols count as heads and rests, is only tested. So is the order across a barline.
- **An accidental** is clear of all of those in its own moment, however thick the chord. Stacking loses none and keeps each on its line. Which notes get one, and in what order they stand, is only tested. So is keeping beams, beamed stems, tuplet marks and whole-measure rests off them.
- **In one measure,** the syllables of a line are between its left edge and its barline, and at least 0.6 spaces apart, or 1 after a hyphen. Sorting them into lines, putting each at its head and the gap across a barline are only tested.
- **An edit** inserts, replaces or removes just the measure that it names, and one that's refused changes nothing. A score never holds a measure with a number out of range, an empty chord, a misplaced tuplet, a syllable on a rest or a skip, a verse twice on one note or the wrong count of parts. Any other measure is accepted, unless a voice is too long or two clefs disagree. Finding those two faults is only tested.

Each of the rest is proved of one step by itself. That the step is given the right things, and that the page follows its answer, is only tested. So it isn't proved that the systems you get have the count that you asked for.
- **Counting off phrases** gives each but the last exactly the count, besides its pickups, and ends none of those with a pickup. The last has no more than the count, and is all pickups only if the piece is.
- **Breaking phrases into systems** ends a system after each phrase, and doesn't divide one that fits the page.
- **Stretching a system's springs** makes them add up to exactly the length that was asked for.
- **Placing a chord's heads** never puts two that are a second or a unison apart in one column, and a head steps aside only for such a neighbor.
- **Spacing the staves** keeps what reaches down from one clear of what reaches up from the next.
- **Sloping a beam** never goes against its end notes, or is steeper than one in four. The beam is then moved outward until it misses all that it was told to avoid.
- **Timing a tuplet's notes** loses nothing to rounding.

## What's only tested
The rules of NOTES.md are checked on the finished pages of made-up pieces. Those have up to four measures, six staves and four voices to a staff, in fonts of odd proportions with 16 to about 100,000 units to the space. Their heads are always one space high, and other heights have only example tests. Pieces with words have up to nine verses, and half of them are simpler ones of up to eight measures. The tests of order, pickups and ties also have pieces that are thick with cross rhythms, short pickups or ties into new signatures. tests/reader.tests lays them out, a third of them with a count from 1 to 4.

| In tests/ | It checks |
|-|-|
| columns.tests | What sounds together lines up, a head or a voice steps aside only as far as it has to, and each note has the room for its duration. |
| order.tests | A later head or rest is further right than an earlier one on any staff, and by a quarter of a space if either has stepped aside. |
| reaches.tests | A beamed stem ends within its estimate. For beams of two notes, a note or a rest that's beyond the estimate's limit lines up. |
| rules.tests | Each note is drawn once and reads back as its pitch, nothing is off the page, and no accidental, head or beam collides. |
| durations.tests, tuplets.tests | Each value, dot, rest and tuplet reads back as it was typed, and the dots of two small chords, or of any three single notes within an octave, can be told apart. |
| pickups.tests | A pickup's silent staves and voices look as if a rest of its length had been typed. |
| ties.tests | A tie leaves each tied note, arrives at each held one, and touches no signature, nor any glyph at either end. A signature parts it only if it would touch. |
| words.tests | Each syllable is drawn once at its note, touches nothing and keeps its distance, and the lines of words are level and stacked. |
| hyphens.tests, extenders.tests | How many there are on each system, where each begins and ends, and that a hyphen touches nothing. |
| beams.tests | Which notes share a beam, how steep it is, and how long its hooks are. |
| counts.tests | A system begins wherever the count is reached, and on a wide page nowhere else. |
| lines.tests, signatures.tests | Staff lines, ledger lines, barlines, keys, times and the warnings before a line break. |

Lining up, room for durations and staying on the page are checked both with words and without. That notes spread no further than the words need is tested on made-up springs and rods, and by examples on the page.

Matters of taste, such as which way a tie bends, have only example tests, and so does the C++ code, though every number is tried in each enumeration that it takes, and clefs, directions and sides are tried in pairs at each kind of place in a file. That the line breaks are the most even ones is tested against trying them all. So is that a divided phrase keeps as many pickups with their measures as it can, nearest first, which is also checked on the page. The three samples' pictures with no count are pinned by checksums.

That a layout always returns isn't proved. Indexes and arithmetic are checked at run time. If such a check failed during a layout, or memory ran out, the wrapper would throw and the score would be unharmed. In an edit, or without the wrapper's `engrave_TRY`, it would end the process.
