# A made-up hymn with two verses. The words are between the staves, and the basses' echo is below.
bracket 2
key 1
time 3/4

pickup
| d4/4 & d4 : The : When
| bass b3/4 & g3

| g4/2 a4/4 & d4/2 f#4/4 : lan- tern : morn- ing
| b3/2 d4/4 & g3/2 d3/4

| b4/4 a4 g4 & g4/4 f#4 e4 : burns_ * be- : climbs_ * a-
| d4/4 c4 b3 & g3/4 d3 e3

| c5/4. b4/8 a4/4 & e4/4. g4/8 e4/4 : side_ * the : bove_ * the
| g3/2 a3/4 & c3/2 c#3/4

| a4/2 d4/4 & f#4/2 d4/4 : door, And : hill, And
| d4/2 a3/4 & d3/2 f#3/4

| g4/8 a4 b4/4 c5 & d4/4 g4 g4 : calls_ * the : wakes_ * the
| b3/4 d4 e4 & g3/2 c3/4

| d5/2 e5/4 & g4/2 g4/4 : wan- d'rer : sleep- ing
| d4/2 c4/4 & b2/2 c3/4

| d5/4 c5 b4 & g4/4 a4 g4 : home_ : shore,_
| b3/4 d4 d4 & r/4 f#3 g3 : calls him : wakes the

| a4/2 a4/4 & f#4/2 f#4/4 : * once : * sing
| d4/2 c4/4 & d3/2 r/4 : home : shore

| g4/2. & g4/2. : more. : still.
| b3/2. & g2/2.
doubled

| g4/4 a4 c5 & e4/2. : A- : A-
| c4/2. & c3/2.

| b4/2 a4/4 & d4/2 c4/4
| b3/2 f#3/4 & d3/2.

| g4/2. & b3/2. : men. : men.
| g3/2. & g2/2.
ending
