# A made-up study in awkward things: thick chords, crossed voices, unisons and odd rhythms.
brace 2
time 4/4

| c#4,eb4,f#4,ab4,bb4,c#5,e5/4 db5,eb5,f5,gb5,ab5,bb5 f4,f#4,g##4/4. cb4,dbb4,a#5/8
| bass c#2,g#2,e#3,b#3/2 bb1,c2,db2,eb2,f#2/2

| a4/4 e4 g4/4. g4/8 & g4/4 b4 g4/4 g4
| r/4 c#3,d#3/8. e3/16 r/8 f#2/32 a2 c#3 f#3 r/4 & c2/1

| 5:4( c5/16 d#5 e5 f#5 gb5 ) 3:2( r/8 bb4 a4 ) 3:2( g#5/4 e5 c6 )
| 7:4( c2/8 g2 e3 bb3 e3 g2 c2 ) c3~,e3~,g3~/4 c3,e3,g3/16 r/16 r/8

key 5
time 7/8
| b4/8 c#5 d#5/16 e5/8 f#5/16 g##5/8.. a#5/32 b5/8
| b2/16 r r/32 b2 r/64 b2 r/128 b2 r/64 b2/4 tenor b3/4.

key -3
time 4/2
| eb4,f4/breve
| alto c4,d4/1 c4/2. r/4 & r/2 g3/1.

time 3/4
| bb5/8 ab5 g5 f5 eb5~/4 & s/4 b5/4 r
| bass
| eb5/2. & g4,ab4/2.
| eb2,bb2,g3/2.
ending
