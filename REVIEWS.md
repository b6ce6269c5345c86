# Reviews
## 2027-01-07, at c83acb3
One small bug was found.

### Bug: two pickups in a row are both parted from their measure, though one could stay
```
plain 1
pickup
| g4/4
pickup
| g4/4
| g4/4 a4 b4 c5
```
Run `editor PIECE 2400 4`. The three measures don't fit one system, so the phrase is divided.
- **The right answer** is the first pickup alone, and then the second with the full measure. NOTES.md says "A pickup is parted from its measure only if they can't share a system", and those two can: without the first pickup, they're one system at this width.
- **The program** puts both pickups on the first system and the full measure alone on the second, with no warning.

It's the same at the end of a piece: the full measure and then two pickups make systems of 1 and 2, though the measure and one pickup fit together. It also happens at the usual width of 10500, with `time 12/4` and a full measure of `c#5/16 c5` 17 times. No note is lost.

### For the owner to decide
Each of these was seen. All but the first are gaps that README.md or NOTES.md names.
- **A stem can run through another voice's beam.** In `| b4/8 c4/8 & d5/8. d5/16`, the stem of the eighth C crosses the other voice's beam and its sixteenth's hook, so its length is hard to read. It also happens with three voices that don't cross, as in `| e5/8 f5 & c4/8 d4 & g4/16 a4 b4 a4`. Rule 6 says "no stem runs through another voice's", which the tests take to mean its heads. If it means beams too, this is a bug.
- **A count that doesn't fit is overruled silently.** This is the open question in NOTES.md. Ten measures of four quarters with a count of 10 come out as 5 and 5, and the editor exits with 0.
- **Two rhythms can draw the same picture.** `g4/4. & b4/4 & e4/4 & d5/4` and `g4/4 & b4/4. & e4/4 & d5/4` have exactly the same ink. The tuplets `3:2(` and `3:4(` both show just a 3.
- **A tie can run through another voice's head and accidental,** as in `| g4~/2 g4/2 & e4/4 b#4 e4 e4`. One whose note goes on in a different voice is left as a stub, with no warning.
- **Heads that are taller than a space overlap** in thirds: by 0.2 of a space, for heads 1.2 high.
- **The editor's process can end, with its unsaved score,** if memory runs out in an edit, or if the bare C interface is given a number outside an enumeration. Out of memory in a layout, the wrapper threw and the score survived, as README.md says.

### What was tried
- About 11,000 random pieces through the C++ wrapper, with up to 14 measures, four staves, four voices, words, pickups and changes of signature. They were laid out in three font sizes, with and without a count, and often at the narrowest width allowed. A separate checker found no panic, no lost or misplaced head, no lost syllable, nothing off the page, no missed line break for a count, no accidental on a note, and no syllable or hyphen on another symbol.
- With no count, 400 of those gave the same output as the build from before counts, byte for byte.
- After each of 2,000 random edits, some refused, the score laid out like one typed afresh. Four threads laying out one score agreed. README.md's example builds and runs.
- Files that are empty, cut short, repeated, or have CR LF, markup or non-Latin words. One that begins with a byte-order mark, as some Windows editors write, is refused with a puzzling `can't read 'plain'`. A stray word after `pickup` is ignored.
- Large input: 20,000 measures (1 s, or 4.5 s as one system), 20,000 pickups, a word held over 5,000 measures, a measure of 999 beats, 32 voices and chords of 154 notes. The slowest for its size was 300 measures of 40 staves with ties and words, which take 4.5 s to lay out.
