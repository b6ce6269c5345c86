# Notes
## Rules that must always hold
1. Notes that sound together line up down the whole system, unless a head has to step aside for its neighbor, and then it goes no further than it has to. What sounds later is further right, on every staff, whatever steps aside.
2. An accidental never collides with a note or with another accidental, however thick the chord.
3. No measure is crushed, and nothing runs off the page. Every measure appears once, in order.
4. What I read is what I typed: each note is drawn once, its clef, key, ledger lines, accidentals and ties spell its pitch, and its head, flags, beams, dots and tuplet spell its length. Up to three single notes on different lines or spaces, each with one dot or none, never look the same dotted one way as another.
5. No notehead hides another, except that two voices may share a unison.
6. Every stem reaches its beam, no beam runs through a note, and no stem runs through another voice's heads. A stem may cross that voice's beam.
7. An edit changes only the measure that I named, and one that's refused changes nothing.
8. Every syllable appears once, at its own note, and touches no other symbol.
9. No tie touches a key or time signature.

## Other rules
- A note's room grows with the square root of its duration. A quarter gets at least 2.4 staff spaces, and the line breaks aim for 3.4.
- A measure is crushed if a spring is shorter than its rest length or a rod is broken. It's never split or scaled, so one that can't fit a system by itself is refused, with the page width that would do.
- The library returns systems with their heights, and the editor stacks them into pages.
- Every system fills the page, but for a last one that would be stretched to over twice its best spacing.
- A measure is as long as its longest voice, so one that's half typed in is short and isn't refused. A voice that's just a whole-measure rest doesn't count, so it can stand in a pickup.
- In a pickup that's shorter than its time signature, a staff or voice that's empty, or has just a whole-measure rest, looks as if one rest of the pickup's length had been typed. README.md gives the limit. That rest names its voice's one event, or none if the voice is empty. Any other rests are drawn as they were typed.
- An accidental lasts to the barline, in its own octave, for all the voices of its staff. It's printed again wherever there could be doubt: after a change of clef, after a note that's tied over the barline, and after two alterations of one note have sounded together.
- Heads that sound together on one line share an accidental. If their alterations differ, each has its own, and the signs are in the order of the heads.
- A note that a tie continues gets no accidental, even on a new system, unless it asks for a reminder or clashes with another on its line.
- A head steps aside when another on its staff is a second or a unison away. Crossed voices step apart too, so that neither's stem or flag runs into the other.
- On all the staves of a system, a later head's left edge is to the right of an earlier one's, and by at least a quarter of a space if either has stepped aside. A rest counts as a head here, but for a whole-measure rest. The columns move apart only as far as that needs.
- A voice steps aside for a beamed stem only if that stem or its beam could reach it, whichever way it points. README.md gives the limit of that estimate.
- A head counts as one space high, so voices a third apart line up in any font. Taller heads may overlap, or be grazed by another voice's stem, by the excess.
- Two voices share a unison's head only if their stems go opposite ways, and the pitch, the kind of head and the dots are the same.
- Dots line up after a moment's heads. A note on a line has them in the space above, or below in a lower voice. They take the other side to keep away from a note with different dots, and never go in another note's space. No head moves for them, but in a unison, where the dotted one goes on the right, or if a dot could push a beamed stem into another voice.
- A rest lines up with the notes that start with it, unless it has to stand beside a beamed stem that points its way and could reach it.
- Beams follow the beat, and a rest or a barline ends one. A signature in eighths or shorter is beamed in threes if it divides that way, and otherwise in twos with a longer last beat.
- A tie goes to the next event of the voice with the same index. With no such note there, or if its voice stops short of the barline, it's left hanging.
- A tie stops short of the heads, accidentals, dots, flags and rests at its own ends, but may cross another voice's symbols on the way.
- A tie that would touch a new key or time is drawn in two pieces, as at a line break. The first ends before the barline, or a clef that's there, and the second begins after the signatures. Each is at least half a space long, and bends as its own note calls for. A tie touches a sign if their rectangles overlap or share an edge, and one that touches none stays whole.
- A tuplet shows only its count, and goes on its stems' side.
- A new clef for a measure goes before the barline. A new key or time is also shown at the end of the system before it.

## The editor's files
- A setting of one word may be repeated on its line, as in `pickup pickup`. Any other word after a setting is spare, even a comment.
- `automatic` counts as a direction for the stems, so it can't share a voice with `up` or `down`.

## A count of measures
- A layout may be given a count of measures to a system, from 1 to 999. Any other is refused, saying why, whatever the score and the page. The score doesn't remember it.
- From the start of the piece, each *phrase* takes that many measures, and the last takes what's left. A phrase that fits the page uncrushed is one system.
- A pickup isn't counted, wherever it is, and goes with the measure after it. Pickups that end the piece go with the measure before them, and a piece of nothing but pickups is one phrase.
- A phrase that doesn't fit is divided, and isn't refused. It's broken evenly, as a piece with no count is, and the next phrase still begins its own system.
- When a phrase is divided, as many of a measure's pickups as fit stay with it, nearest first, and that comes before evenness. It goes for pickups that end the piece too. If the last measure has pickups on both sides, it keeps as many as it can in all, and of two ways to keep that many, the one with the nearer pickups.
- A count doesn't change which pages are too narrow, or the width that a refusal names.

## Words
Lengths are in staff spaces. Words only widen the spacing that the music has without them.
- A note or chord may carry one syllable for each of verses 1 to 9, from 1 to 10,000,000 units wide. Any other syllable is refused, as is one on a rest or a skip. A line of words is 2.2 high, unless the font gives a height in that same range.
- A syllable is centered on the head where its chord's stem begins, or would. A held one starts at that head's left edge. It's held if it has an extender, or has a hyphen and its voice's next event is a note with no syllable in that verse. It isn't held across a silence, as when its voice stops short of the barline, so one with a hyphen there is centered.
- One verse of one voice, on one side of its staff, makes a level line across a system. Each measure says which side. Lines stack downward by voice and then verse, with no gap, and one with nothing on a system takes no room there.
- The nearest line is 0.5 beyond its staff's furthest symbol on that system, not counting barlines, brackets or braces. Staves move apart to make room.
- A syllable stays 0.08 inside its measure's edges, and leaves room before the barline for its hyphen. Neighbors in a line are at least 0.6 apart, or 1 if a hyphen joins them.
- Notes spread only as the words need, so a syllable may run under notes that have none in its line. Line breaks, and the width that a refusal names, count the words.
- Hyphens and extenders keep to their syllable's line, even if the verse's next syllable is on the other side of the staff.
- A hyphen is 0.6 long. The gap to the verse's next syllable gets one for each 12 or part of 12, and they divide it equally. One moves only for a barline that runs through its line, as a brace's does, and it need only not touch that, so one unit may part them. With no next syllable, one hyphen follows closely.
- A word that's split across systems has hyphens up to the last barline, and from the opening signatures on each later system with notes of its voice before the next syllable. If that syllable leaves no room, the hyphen stands under the signatures.
- An extender runs along the bottom of its line, to the right edge of its voice's last head before the verse's next syllable, a rest or any other silence. In a chord that's the rightmost head, even one that has stepped across the stem. It stops at least 0.6 short of the next syllable. At a line break it runs to the last barline, and goes on after the opening signatures. A piece under 0.5 long is left out.
