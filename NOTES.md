# Notes
## Open questions
- **Lyrics** aren't among the things that the editor hands over, so no room is kept for them.

## Rules that must always hold
1. Notes that sound together line up down the whole system, unless a head has to step aside for its neighbor, and then it goes no further than it has to. What sounds later is further right.
2. An accidental never collides with a note or with another accidental, however thick the chord.
3. No measure is crushed, and nothing runs off the page. Every measure appears once, in order.
4. What I read is what I typed: each note is drawn once, its clef, key, ledger lines, accidentals and ties spell its pitch, and its head, flags, beams, dots and tuplet spell its length. Up to three single notes on different lines or spaces, each with one dot or none, never look the same dotted one way as another.
5. No notehead hides another, except that two voices may share a unison.
6. Every stem reaches its beam, no beam runs through a note, and no stem runs through another voice's.
7. An edit changes only the measure that I named, and one that's refused changes nothing.

## Other rules
- A note's room grows with the square root of its duration. A quarter gets at least 2.4 staff spaces, and the line breaks aim for 3.4.
- A measure is crushed if a spring is shorter than its rest length or a rod is broken. It's never split or scaled, so one that can't fit a system by itself is refused, with the page width that would do.
- The library returns systems with their heights, and the editor stacks them into pages.
- Every system fills the page, but for a last one that would be stretched to over twice its best spacing.
- A measure is as long as its longest voice, so one that's half typed in is short and isn't refused. A voice that's just a whole-measure rest doesn't count, so it can stand in a pickup.
- An accidental lasts to the barline, in its own octave, for all the voices of its staff. It's printed again wherever there could be doubt: after a change of clef, after a note that's tied over the barline, and after two alterations of one note have sounded together.
- Heads that sound together on one line share an accidental. If their alterations differ, each has its own, and the signs are in the order of the heads.
- A note that a tie continues gets no accidental, even on a new system, unless it asks for a reminder or clashes with another on its line.
- A head steps aside when another on its staff is a second or a unison away. Crossed voices step apart too, so that neither's stem or flag runs into the other.
- A voice steps aside for a beamed stem only if that stem or its beam could reach it, whichever way it points. README.md gives the limit of that estimate.
- A head counts as one space high, so voices a third apart line up in any font. Taller heads may overlap, or be grazed by another voice's stem, by the excess.
- Two voices share a unison's head only if their stems go opposite ways, and the pitch, the kind of head and the dots are the same.
- Dots line up after a moment's heads. A note on a line has them in the space above, or below in a lower voice. They take the other side to keep away from a note with different dots, and never go in another note's space. No head moves for them, but in a unison, where the dotted one goes on the right, or if a dot could push a beamed stem into another voice.
- A rest lines up with the notes that start with it, unless it has to stand beside a beamed stem that points its way and could reach it.
- Beams follow the beat, and a rest or a barline ends one. A signature in eighths or shorter is beamed in threes if it divides that way, and otherwise in twos with a longer last beat.
- A tie goes to the next event of the voice with the same index. With no such note there, or if its voice stops short of the barline, it's left hanging.
- A tie stops short of the heads, accidentals, dots, flags and rests at its own ends, but may cross another voice's symbols on the way.
- A tuplet shows only its count, and goes on its stems' side.
- A new clef for a measure goes before the barline. A new key or time is also shown at the end of the system before it.
