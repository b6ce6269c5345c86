# A made-up anthem for choir and piano. The choir has two voices on each staff.
bracket 2
brace 2
key -2
time 4/4

pickup
| f4/4 & d4/4
| bass bb3/4 & bb2/4
| f4/8 a4
| bass r/4

| bb4/4. c5/8 d5/4 bb4 & d4/4 f4 f4 g4
| bb3/4 a3 bb3 d4 & bb2/4 f3 bb3 g3
| d4,f4,bb4/4. c5/8 d5/16 eb5 f5 d5 bb4/8 g4
| bb1/8 f2 bb2 d3 f3 d3 g2 d3

| c5~/2 c5/8 bb4 a4 g4 & g4/4 f4 e4/2
| eb4/4 c4 c4 bb3 & eb3/4 f3 c3/2
| 3:2( eb4/8 g4 c5 ) 3:2( f4 a4 c5 ) e4,g4,bb4,c5/2
| eb2,eb3/4 f2,f3 c2/8. c3/16 e3/8 g3

| a4/2. r/4 & f4/2 eb4/4 r
| c4/2. r/4 & f3/2. r/4
| f4,a4,c5/4 r/8 f5/16 g5 a5/8 c6 f#5 a5
| f2/4 a2 c3 d3,f#3,c4

| d5/4 d5/8 c5 bb4/4 a4 & g4/4 f#4 g4/8 f4 eb4/4
| bb3/4 a3 g3 c4 & g3/4 d3 eb3 c3
| bb4,d5,g5/4 a4,c5,d5,f#5 g4,bb4,eb5/4. a4/8
| g2/8 g3 d2 d3 eb2 eb3 c2 c3

| g4/2 f#4/4 a4~ & d4/2. d4/4
| bb3/2 a3/4 f#3 & d3/1
| bb4/16 a4 g4 a4 bb4 c5 c#5 d5 f#4~,a4~,d5~/2
| d2,d3/2 treble d4/8 f#4 a4 c5

| a4/4 g4 r/8 g4 a4 c#5 & d4/2 r/4 g4
| g3/2 r/4 e4 & bb2/2 r/4 a2
| f#4,a4,d5/4 g4,bb4,d5 g#4,b4,d5,f5 g4,a4,c#5,e5
| bass bb2/2 b2/4 a2
doubled

key 2
time 6/8
| d5/4. a4/4 b4/8 & f#4/4. f#4/4 g4/8
| d4/4. d4 & d3/4. d3/4 g3/8
| f#5/8 e5 d5 a5/8. g5/16 f#5/8
| d2/8 a2 f#3 d3 a3 g3

| a4/8 g4 f#4 e4/4. & f#4/8 e4 d4 c#4/4.
| a3/4. a3 & d3/4. a2
| 2:3( d5/8 a4 ) c#5/16 d5 e5 f#5 g5 a5
| f#3/8 e3 d3 a2,g3/4.

|
|
| b5/8 g5 d5 bb4,d5,e5,g5/4 r/8
| g2/8 d3 b3 g2,e3,bb3/4 r/8

| f#4/4 g4/8 a4/4 c#5/8 & d4/4. e4/4 g4/8
| a3/4 b3/8 c#4/4 e4/8 & d3/4 g2/8 a2/4.
| a4,d5,f#5/4 b4,e5/8 g4,a4,c#5,e5/4.
| a2/4. a1

| d5~/2. & f#4~/2.
| d4~/2. & d3~/2.
| r/16 d4 f#4 a4 d5 f#5 5:3( e5/8 f#5 a5 b5 c#6 )
| d2~,a2~/2.

| d5/2. & f#4/2.
| d4/2. & d3/2.
| d5,f#5,a5,d6/2.
| d2,a2/2.
ending
