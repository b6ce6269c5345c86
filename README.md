# engrave
This library lays out sheet music for a score editor that's written in C++. The editor gives it the notes, rests, clefs and signatures, the page's width and the sizes of its symbols. The library spaces the music, breaks it into *systems* (the lines of music on a page), slopes the beams and stacks the accidentals. It returns a rectangle for every symbol, and the editor draws them.

It handles any number of staves and voices, chords, dots, ties, tuplets, pickups, changes of clef, key and time, and up to nine verses of words. It has no slurs, dynamics, repeats, grace notes, nested tuplets or beams across staves.

## Draw a piece
editor/ is a small program that reads a piece from a text file, calls the library, and draws the pages with simple shapes. Build the library and the editor from the project's top folder. The first command takes a few minutes, since it runs the proofs and the tests.

```sh
stet release engrave.stet --lib c -o dist/c
cc -O2 -c dist/c/engrave_rt.c -o dist/engrave_rt.o
c++ -std=c++20 -O2 -fvisibility=hidden -Idist/c editor/main.cpp dist/engrave_rt.o dist/c/libengrave.a -pthread -o dist/editor
```

Then write a piece and draw it. This one has a tune with words over a bass line, and each measure takes one line for each staff.

```sh
cat > dist/song.txt <<'END'
bracket 2
key 1
time 3/4

pickup
| d4/4 : The
| bass r/4

| g4/4 a4/8 b4 c5/4 : lan- tern * is
| g3/2 e3/4

| b4/2 a4/4 : burn- ing
| d3/2 f#3/4

| g4/2. : low.
| g2,d3/2.
ending
END
dist/editor dist/song.txt > dist/song.svg
```

Open dist/song.svg in a browser to see the page. There are three longer samples in editor/pieces/. After the file, you can give the page's width in hundredths of a staff space, which is otherwise 10500, and then how many measures go to a system.

```sh
dist/editor editor/pieces/evening.txt > dist/evening.svg
dist/editor editor/pieces/thicket.txt 8000 > dist/thicket.svg
dist/editor editor/pieces/lantern.txt 10500 4 > dist/lantern.svg
```

## The editor's files
A line is a comment (`# …`), a setting, or one staff's share of a measure (`| …`). A measure ends when each staff has had its line.

| Write | For |
|-|-|
| `bracket 2`, `brace 2`, `plain 1` | A group of staves. These come first. |
| `key -2`, `time 6/8` | The key, in sharps or flats, and the time from here on |
| `pickup` | The next measure is a pickup. |
| `doubled`, `ending` | The last measure's barline |
| `f#4/8.`, `c4,eb4,g4/2`, `r/4`, `s/4` | A dotted eighth, a chord, a rest and an unprinted skip. Leave out the value to repeat the last one in the file. |
| `g4~`, `f4!` | A tie to the next note, and an accidental as a reminder |
| `3:2( c5/8 d5 e5 )` | A tuplet |
| `&` | Another voice on this staff |
| `treble`, `tenor_treble`, `bass`, `alto`, `tenor` | A clef, for the whole staff from the next event on. At the end of a voice, it's for the next measure. If it's all that a voice has, it's for this one. |
| `g4/4 a4 b4 c5 : A- * men_ : So be it` | Words. After a voice's notes, each lone `:` begins its next verse. Syllables go to its notes in order, and `*` passes over one. A final `-` is a hyphen, and a final `_` an extender. The file is UTF-8 with no byte-order mark, and each code point is one staff space wide. |
| `above`, `below` | Among a voice's notes, the side of the staff that its words are on from this measure on |
| `up`, `down`, `join`, `split` | A voice's stems, and whether the next note shares the last one's beam |

Of two `key`, `time` or barline lines for one measure, the later one counts, and so does the later of `join` and `split` before one note. A pickup or a clef with no measure after it does nothing.

The editor refuses each of these, gives the line's number and the reason, and draws nothing. Saying the same thing twice is allowed, as in `up c5 up c5` or `pickup pickup`.
- A spare word after a setting, as in `doubled pickup`, even if it begins a comment. Only a setting of one word may be repeated on its line.
- Two different directions for the stems, or sides for the words, in one voice of one measure. `automatic` counts as a direction.
- Two different clefs for the same moment on one staff, even if one ends a measure and the other begins the next

## Call the library
dist/c/engrave.h documents every type and function. editor/engrave.hpp wraps them in classes that free themselves and throw errors. Build this as you did editor/main.cpp, with `-Ieditor`:

```cpp
#include <iostream>

#include "engrave.hpp"
#include "shapes.hpp"

int main() {
  engrave::Font font(shapes::staff_space, shapes::sizes());  // Or your own font's sizes.
  engrave::Score score({{engrave_Joint_plain, 1}});          // One staff.

  engrave_Note f_sharp = {.pitch = {engrave_Letter_f, engrave_Alteration_sharp, 4}};
  engrave::Voice voice = {.events = {{.notes = {f_sharp}, .value = engrave_NoteValue_half}}};
  engrave::Measure measure = {.parts = {{.clef = engrave_Clef_treble, .voices = {voice}}}};
  score.append(measure);

  measure.key = 1;  // After an edit, just lay it out again.
  score.replace(0, measure);

  engrave::Layout layout = score.layout(font, 10500);
  for (const engrave_System &system : layout.systems()) {
    for (const engrave_Symbol &symbol : engrave::items(system.symbols)) {
      bool is_head = symbol.kind.kind == engrave_Kind_glyph && symbol.kind.glyph == engrave_Glyph_half_head;
      if (is_head) std::cout << "a head at " << symbol.rect.left << ", " << symbol.rect.top << '\n';
    }
  }
}
```

- **Pitches are as they sound,** and each measure states its own key, time and clefs. The library works out which signs to print.
- **Each symbol names its measure, staff, voice, event and note,** so a click can find what it stands for. editor/svg.hpp shows how to draw each kind.
- **The editor stacks the systems into pages.** The library gives each one's height.
- **The editor keeps the letters of the words.** Give an event its syllables' verses and widths, as in `.syllables = {{.verse = 1, .width = 300, .connector = engrave_Connector_hyphen}}`, and a voice its `words_side`. Each syllable, hyphen and extender comes back with its syllable's event and verse, even on a later system. A third argument to `engrave::Font` is the height of a line of words. NOTES.md says where they go.
- **For four measures to a system,** call `score.layout(font, 10500, 4)`, or `engrave_Score_layout_by_count` in C. The count is for that one layout. Unless it's from 1 to 999, it's refused with the reason, whatever the score and the page. From the start of the piece, each *phrase* takes that many measures, not counting pickups, and the last takes what's left. A phrase that fits the page is one system. One that doesn't is divided among several, and the next still begins its own.
- **A bad edit is refused,** and leaves the score as it was. So is a page that's too narrow for some measure, with the width that would do, which is the same with a count or without.
- **A number that isn't one of an enumeration's constants** makes the classes throw an error that says which kind it was, in an edit, a new score or a new font. The bare C interface ends the process instead, so check yours first if you call that.
- **A layout starts afresh each time.** 200 measures for choir and piano take about 20 ms, and 5,000 about half a second.

## Limits
- **A beamed stem's length is estimated,** since voices get their places before a beam's slope is known. The beam is taken to be as far out as any spacing could put it. With nothing in its way, that's exact for a level beam. For a sloping one it may be past the finished beam's furthest point by the slope and half a space, which is 1.5 spaces at most. Whatever comes within a quarter of a space of that, such as a note, a ledger line or another beam, is taken to push the beam past itself. So a voice may step aside for a beam that ends up just short of it, or of something that leads to it.
- **Words are spaced a measure at a time,** before the line breaks are known. So a measure's last syllable always has room for its hyphen before the barline. If its line goes on in the next measure, it also keeps the gap to a neighbor at that measure's very start, which takes up to 0.28 of a space that may not be needed.
- **Dots** always show which note is long among up to three voices of single notes on different lines or spaces, each with one dot or none. In anything thicker, such as four voices, chords, unisons or double dots, two ways of dotting can look the same. `g4/4. & b4/4 & e4/4 & d5/4` looks like `g4/4 & b4/4. & e4/4 & d5/4`.
- **A pickup's silent staves and voices** get one rest of the pickup's length only if a plain or single-dotted value has that length. Otherwise they keep the whole-measure rest, as under `g4/8 a4/2`. They keep it too if nothing gives the pickup a length, as when every staff is silent.
- **A stem may cross another voice's beam,** as in `b4/8 c4/8 & d5/8. d5/16`. It's only kept off that voice's heads.
- **A tie may cross another voice's symbols** on the way from one of its ends to the other. Two ties of one chord may also touch, a flag may graze a ledger line, and an extender may cross a brace's barline.
- **With three voices, a tie in a unison may look like another voice's.** `b4~/2 b4 & g4 g4 & b4~ b4` looks the same without its first tie.
- **A head may be away from its stem** in a chord like `f4,f#4,g4`, where three heads have to stand side by side.
- **A layout isn't proved to return.** Indexes and arithmetic are checked at run time. If such a check failed during a layout, or memory ran out, the C++ classes would throw and the score would be unharmed. In an edit, or in C without `engrave_TRY`, it would end the process.

## What's proved
The proofs are about where things are to go: each measure's place in its system, and the column of each *moment*, which is a time at which a note or a rest begins. That each symbol is then drawn in its place is only tested, and so is that notes line up from staff to staff.

These hold for every score, font and page width, with a count or without, in every call that returns.

| This is proved | This is only tested |
|-|-|
| **Every measure appears once,** in order. A system's measures are side by side inside it, and it's no wider than the page. | |
| **No measure is crushed.** Each moment keeps at least the room that was worked out for its duration, at 2.4 staff spaces for a quarter note. | Each duration's share is worked out rightly. |
| **A page is refused only if some measure can't fit it alone.** The refusal names the measure that needs most, and the least width that will do. | What a measure needs isn't overstated. This has only example tests. |
| **A count is refused** if it's outside 1 to 999, and only then. | |
| **The moments of one staff don't collide.** In a measure, each one's heads, rests, dots, accidentals, flags, ledger lines and small clefs are wholly to the left of the next one's, and inside the measure. | A clef that's just before the barline ends inside the measure too. |
| **What's later is further right.** On all the staves of a measure, a head or a rest begins to the right of those in earlier columns, and by a quarter of a space or more if either has stepped aside. A whole-measure rest is in no column. | Each moment has its own column, the right symbols count as heads and rests, and the order holds across a barline. |
| **An accidental is clear** of its moment's heads, rests, dots, accidentals, flags, ledger lines and small clefs, however thick the chord. Stacking loses none, and keeps each on its line. | The right notes get one, in the right order. Beams, beamed stems, tuplet marks and whole-measure rests keep off them. |
| **Syllables keep apart.** In one measure, those of a line are between its left edge and its barline, and at least 0.6 spaces apart, or 1 after a hyphen. | Each is in the right line and at its head, and the gap holds across a barline. |
| **An edit changes just the measure that it names,** and one that's refused changes nothing. | |
| **A score never holds a malformed measure,** which is one with a number out of range, an empty chord, a misplaced tuplet, a syllable on a rest or a skip, a verse twice on one note or the wrong count of parts. Any other is accepted, unless a voice is too long or two clefs disagree. | A voice that's too long, or clefs that disagree, are found rightly. |

Some steps are also proved by themselves. That each is given the right things, and that the page follows its answer, is only tested. So it isn't proved that the systems you get have the count that you asked for.
- **Counting off phrases** gives each but the last exactly the count, besides its pickups, and ends none of those with a pickup. The last has no more than the count, and is all pickups only if the piece is.
- **Breaking phrases into systems** ends a system after each phrase, and doesn't divide one that fits the page.
- **Stretching a system's springs** makes them add up to exactly the length that was asked for.
- **Placing a chord's heads** never puts two that are a second or a unison apart in one column, and a head steps aside only for such a neighbor.
- **Spacing the staves** keeps what reaches down from one clear of what reaches up from the next.
- **Sloping a beam** never goes against its end notes, or is steeper than one in four. The beam is then moved outward until it misses all that it was told to avoid.
- **Timing a tuplet's notes** loses nothing to rounding.

## What's only tested
The other rules, which NOTES.md lists, are tested in three ways.

**Made-up pieces are laid out, and their pages are read back.** The tests in tests/ check that:
- Notes that sound together line up, later ones are further right, and each has the room for its duration. A head or a voice steps aside only as far as it has to.
- Each note, rest, dot and tuplet reads back as it was typed, and a silent voice has the right rest.
- No accidental, head or beam collides, and nothing is off the page.
- The right notes share a beam, which isn't too steep, and a beamed stem ends within its estimate.
- Each tie leaves its note and arrives at the next, touches no signature or glyph at its ends, and is parted only where it has to be.
- Syllables, hyphens and extenders are where they belong, in level lines.
- A system begins wherever the count is reached, and a divided phrase keeps the pickups that fit with their measure.
- Staff lines, ledger lines, barlines, keys, times and the warnings before a line break are all there.

Those pieces have up to six staves, four voices to a staff, nine verses and four measures, or eight in simpler ones with words. Some are thick with cross rhythms, short pickups or ties into new signatures, and a third have a count from 1 to 4. Their fonts have odd proportions, with 16 to about 100,000 units to the space, but a head is always one space high. Lining up, room for durations and staying on the page are checked both with words and without. That notes spread no further than their words need is checked on made-up springs and rods, and by examples on the page.

**Some answers are compared with trying every choice.** The line breaks are the most even ones, and keep the most and the nearest pickups. Two small chords, or any three single notes within an octave, look different with each way of dotting them. Under a beam of two notes, whatever is beyond the estimate's limit lines up.

**The rest has only example tests.** That includes matters of taste, such as which way a tie bends, heads of other heights, and the C++ code, whose tests are in editor/tests/. Those try every number in each enumeration, and pairs of clefs, directions and sides at each kind of place in a file. Checksums pin the pictures of the three samples.

These commands run the proofs, and then all the tests:

```sh
stet prove --thorough
stet test --thorough --scripts
```
