// The music as the editor hands it over. Each measure states its own key, time and clefs, so an
// edit to one measure never changes what another means. The library works out which to print.
//
// The numbers here are plain Ints, whose ranges validation.stet checks. A ranged type would stop
// the host's call, and a typing mistake mustn't cost anyone their score.

pub type Letter = c | d | e | f | g | a | b
pub type Alteration = natural | sharp | flat | double_sharp | double_flat

// The pitch as it sounds, so an F in D major is `sharp`, though no accidental is printed. Octaves
// run from -1 to 9, and middle C begins octave 4.
pub data Pitch { letter: Letter, alteration: Alteration = :natural, octave: Int }

// Counts the lines and spaces up from the C of octave 0.
pub fn Pitch.step(self) -> Int { @octave * 7 + Int(@letter) }

pub data Note {
  pitch: Pitch,
  // Ties the note to the same pitch in its voice's next chord.
  is_tied: Bool = false,
  // Prints the accidental as a reminder, even where the rules don't call for one.
  has_reminder: Bool = false,
}

pub table NoteValue     | in_128ths: Int | flags: Int | has_stem: Bool {
  breve                 | 256            | 0          | false
  whole                 | 128            | 0          | false
  half                  | 64             | 0          | true
  quarter               | 32             | 0          | true
  eighth                | 16             | 1          | true
  sixteenth             | 8              | 2          | true
  thirty_second         | 4              | 3          | true
  sixty_fourth          | 2              | 4          | true
  hundred_twenty_eighth | 1              | 5          | true
}

// A single note is a chord of one. A skip takes time and prints nothing, as for a voice that comes
// in late.
pub type Sound = rest | skip | chord(List<Note>)

// Whether a chord shares a beam with the one before it.
pub type Beaming = by_beat | join | split

// `tenor_treble` is the treble clef with an 8 below it. A position counts lines and spaces up from
// the middle line. A clef sits on one, and its keys' signs go no lower than the others.
pub table Clef | middle: Pitch                   | position: Int | lowest_sharp: Int | lowest_flat: Int {
  treble       | Pitch { letter: :b, octave: 4 } | -2            | -1                | -3
  tenor_treble | Pitch { letter: :b, octave: 3 } | -2            | -1                | -3
  bass         | Pitch { letter: :d, octave: 3 } | 2             | -3                | -5
  alto         | Pitch { letter: :c, octave: 4 } | 0             | -2                | -4
  tenor        | Pitch { letter: :a, octave: 3 } | 2             | -2                | -2
}

// What follows a syllable: a hyphen if its word goes on, or an extender if it ends a word and is
// sung to the notes after it too.
pub type Connector = nothing | hyphen | extender

// The editor keeps the letters, and measures them. Verses run from 1 to 9, and widths from 1 to
// 10,000,000 of the font's units.
pub data Syllable { verse: Int, width: Int, connector: Connector = :nothing }

pub data Event {
  sound: Sound,
  value: NoteValue,
  // From 0 to 3.
  dots: Int = 0,
  beaming: Beaming = :by_beat,
  // Changes the clef just before this event, for every voice on the staff.
  clef: Clef? = none,
  // Only a chord has any, and at most one for each verse.
  syllables: List<Syllable> = [],
}

pub fn Event.notes(self) -> [Note] {
  match @sound {
    :chord(notes) => notes
    :rest | :skip => []
  }
}

// The events from `first` to `last` are played `count` in the time of `in_time_of`. Both of those
// run from 1 to 24.
pub data Tuplet { first: Int, last: Int, count: Int, in_time_of: Int }

// If a staff has several voices, `automatic` stems go up in the first, down in the second, and so
// on in turn.
pub type Stems = automatic | up | down

// Which side of its staff a voice's words are on.
pub type WordsSide = below | above

// A voice may stop short of the barline. One with no events rests for the whole measure, and one
// rest that fills the time signature means the same. Its tuplets are in order, and don't overlap.
pub data Voice {
  events: List<Event>,
  tuplets: List<Tuplet> = [],
  stems: Stems = :automatic,
  words_side: WordsSide = :below,
}

// One staff's share of a measure. With no voices, it rests.
pub data Part { clef: Clef, voices: List<Voice> }

// There are from 1 to 999 beats.
pub data TimeSignature { beats: Int, unit: NoteValue }

pub type Barline = single | doubled | ending

pub data Measure {
  // The number of sharps, or of flats if it's negative, up to 7.
  key: Int,
  time: TimeSignature,
  // One for each staff, from the top down.
  parts: List<Part>,
  barline: Barline = :single,
  // A pickup's beats are counted back from its barline. If it's short, its silent voices get a rest
  // of its own length, where a plain or dotted one has that.
  is_pickup: Bool = false,
}

const order_of_sharps: List<Letter> = [:f, :c, :g, :d, :a, :e, :b]

// The letters that a key alters, in the order that they're printed.
pub fn key_letters(key: Int) -> List<Letter> {
  if key >= 0 { order_of_sharps[..key] } else { order_of_sharps[7 + key..].reversed() }
}

pub fn key_alteration(key: Int, letter: Letter) -> Alteration {
  if not key_letters(key).has(letter) { :natural } else if key > 0 { :sharp } else { :flat }
}

// What joins a group's staves at the left. Barlines run through a brace's staves, as for a piano,
// and stop at each of a bracket's, as for a choir.
pub type Joint = plain | bracket | brace

pub data StaffGroup { joint: Joint, staves: i32 }
