# Notes
README.md has the rules for edits, refusals, counts and the editor's files, and the library's limits. Lengths here are in staff spaces.

## Rules that must always hold
1. Notes that sound together line up down the whole system, unless a head has to step aside for its neighbor, and then it goes no further than it has to.
2. What sounds later is further right, on all the staves of a system. A later head or rest begins to the right of an earlier one, and by at least 0.25 if either has stepped aside. The columns move apart only as far as that needs. A whole-measure rest is in no column.
3. An accidental never collides with a note or with another accidental, however thick the chord.
4. Every measure appears once, in order, and nothing runs off the page. No measure is split, scaled or *crushed*, which is to have a spring shorter than its rest length or a rod broken.
5. What I read is what I typed: each note is drawn once, its clef, key, ledger lines, accidentals and ties spell its pitch, and its head, flags, beams, dots and tuplet spell its length. So does a rest, unless its voice is silent. Up to three single notes on different lines or spaces, each with one dot or none, never look the same dotted one way as another.
6. No notehead hides another. Two voices may share a unison's head, but only if their stems go opposite ways, and the pitch, the kind of head and the dots are the same.
7. Every stem reaches its beam, no beam runs through a note, and no stem runs through another voice's heads.
8. An edit changes only the measure that I named, and one that's refused changes nothing.
9. Every syllable appears once, at its own note, and touches no other symbol.
10. No tie touches a key or time signature, which it would if their rectangles overlapped or shared an edge. Only a tie that would is parted there, into two pieces as at a line break. The first ends before the barline, or a clef that's there, and the second begins after the signatures. Each is at least 0.5 long, and bends as its own note calls for.

## Spacing and line breaks
- A note's room grows with the square root of its duration. A quarter's rest length is 2.4, and the line breaks aim for 3.4.
- A measure is as long as its longest voice that isn't silent, so one that's half typed in is short and isn't refused.
- Every system fills the page, but for a last one that would be stretched to over twice its best spacing.
- A new clef for a measure goes before the barline. A new key or time is also shown at the end of the system before it.
- With a count, a pickup goes with the measure after it, or with the one before if only pickups follow. A piece of nothing but pickups is one phrase. When a phrase is divided, as many of a measure's pickups as fit stay on its system, counting both sides, and of two ways to keep that many, the one with the nearer pickups wins. Only after that are the breaks made even, as they are with no count.

## Notes and rests
- An accidental lasts to the barline, in its own octave, for all the voices of its staff. It's printed again wherever there could be doubt: after a change of clef, after a note that's tied over the barline, and after two alterations of one note have sounded together.
- Heads that sound together on one line share an accidental. If their alterations differ, each has its own, and the signs are in the order of the heads.
- A head steps aside when another on its staff is a second or a unison away. Crossed voices step apart too, so that neither's stem or flag runs into the other.
- A head counts as one space high, so voices a third apart line up in any font. Taller heads may overlap, or be grazed by another voice's stem, by the excess.
- A voice steps aside for a beamed stem only if that stem or its beam could reach it, whichever way it points. A rest lines up with the notes that start with it, unless such a stem points the rest's own way, and then it stands beside that.
- Dots line up after a moment's heads. A note on a line has them in the space above, or below in a lower voice. They take the other side to keep away from a note with different dots, and never go in another note's space. No head moves for them, but in a unison, where the dotted one goes on the right, or if a dot could push a beamed stem into another voice.
- Beams follow the beat, and a rest or a barline ends one. A signature in eighths or shorter is beamed in threes if it divides that way, and otherwise in twos with a longer last beat.
- A tuplet shows only its count, and goes on its stems' side.
- A voice is *silent* if it's empty or has just one rest that fills the time signature, and so is a staff with no voices. Each gets a whole-measure rest. In a pickup that's shorter than its time signature, it looks instead as if one rest of the pickup's length had been typed. The rest names its voice's one event, or none if there isn't one.

## Ties
- A tie goes to the next event of the voice with the same index. With no such note there, or if its voice stops short of the barline, it's left hanging.
- A note that a tie continues gets no accidental, even on a new system, unless it asks for a reminder or clashes with another on its line.
- A tie stops short of the heads, accidentals, dots, flags and rests at its own ends.

## Words
- A note or chord may carry one syllable for each of verses 1 to 9, from 1 to 10,000,000 units wide. Any other syllable is refused, as is one on a rest or a skip. A line of words is 2.2 high, unless the font gives a height in that same range.
- A syllable is centered on the head where its chord's stem begins, or would. A held one starts at that head's left edge. It's held if it has an extender, or has a hyphen and its voice's next event is a note with no syllable in that verse. It isn't held across a silence, as when its voice stops short of the barline, so one with a hyphen there is centered.
- One verse of one voice, on one side of its staff, makes a level line across a system. Each measure says which side. Lines stack downward by voice and then verse, with no gap, and one with nothing on a system takes no room there.
- The nearest line is 0.5 beyond its staff's furthest symbol on that system, not counting barlines, brackets or braces. Staves move apart to make room.
- A syllable stays 0.08 inside its measure's edges. Neighbors in a line are at least 0.6 apart, or 1 if a hyphen joins them.
- Words only widen the music's own spacing, and no more than they need, so a syllable may run under notes that have none in its line. Line breaks, and the width that a refusal names, count the words.
- Hyphens and extenders keep to their syllable's line, even if the verse's next syllable is on the other side of the staff.
- A hyphen is 0.6 long. The gap to the verse's next syllable gets one for each 12 or part of 12, and they divide it equally. One moves only for a barline that runs through its line, as a brace's does, and it need only not touch that, so one unit may part them. With no next syllable, one hyphen follows closely.
- A word that's split across systems has hyphens up to the last barline, and from the opening signatures on each later system with notes of its voice before the next syllable. If that syllable leaves no room, the hyphen stands under the signatures.
- An extender runs along the bottom of its line, to the right edge of its voice's last head before the verse's next syllable, a rest or any other silence. In a chord that's the rightmost head, even one that has stepped across the stem. It stops at least 0.6 short of the next syllable. At a line break it runs to the last barline, and goes on after the opening signatures. A piece under 0.5 long is left out.
