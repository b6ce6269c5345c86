# Notes
## Open questions
- **What counts as crushed?** Here, a measure is crushed if a spring is shorter than its rest length or a rod is broken. If one measure can't fit a system by itself, the layout is refused, with the page width that would do. A measure is never split or scaled.
- **When must a notehead step aside?** Here, when another head on its staff is a second or a unison away, or when voices cross, so that one's stem or flag would run into the other. A singer couldn't tell whose note is whose if crossed voices lined up.
- **Who makes the pages?** The spec gives the library a page width and no height. So it returns systems with their heights, and the editor stacks them.
- **Lyrics** aren't among the things that the editor hands over, so no room is kept for them.

## Rules that must always hold
1. Notes that sound together line up down the whole system, unless a head has to step aside for its neighbor. What sounds later is further right.
2. An accidental never collides with a note or with another accidental, however thick the chord.
3. No measure is crushed, and nothing runs off the page. Every measure appears once, in order.
4. What I read is what I typed: each note is drawn once, and its clef, key and accidentals spell its pitch.
5. No notehead hides another, except that two voices may share a unison.
6. Every stem reaches its beam, and no beam runs through a note.
7. An edit changes only the measure that I named, and one that's refused changes nothing.
