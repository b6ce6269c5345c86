import ./pages { heads, is_accidental, line, line_of, reading, rects }
import ./shorthand { measure }

// The accidentals that are printed in G major, each with its measure and event.
fn printed(text: Str) -> Text {
  symbols = line_of(text.split(';').map(each => measure(each, key: 1))).filter(is_accidental)
  symbols
    .map(symbol => "{symbol.source.measure}.{symbol.source.event else -1} {reading([symbol])}")
    .join(", ")
}

test printed {
  "f#4/4 f#5/4 g4/4"           => ""
  "f4/4 f4/4 f#4/4 f##4/4"     => "0.0 natural, 0.2 sharp, 0.3 double_sharp"
  // An accidental stops at the barline, and stays in its octave and on its staff.
  "bb4/1; bb4/2 b4/2; b4/1"    => "0.0 flat, 1.0 flat, 1.1 natural"
  "bb4/4 bb3/4"                => "0.0 flat, 0.1 flat"
  "bb4/4 | s/4 bb4/4"          => "0.0 flat, 0.1 flat"
  // It carries from one voice to another, in order of time.
  "s/4 c#5/4 & c#5/4 s/4 c5/4" => "0.0 sharp, 0.2 natural"
  "c#5/4 & c#5/4"              => "0.0 sharp"
  "f#4!/4"                     => "0.0 sharp"
  // A tie carries it over the barline.
  "bb4~/1; bb4~/1; bb4/1"      => "0.0 flat"
  // Where there could be doubt, it's printed.
  "bb4~/1; bb4/2 bb4/2"        => "0.0 flat, 1.1 flat"
  "bb4~/1; bb4/2 b4/2"         => "0.0 flat, 1.1 natural"
  "c5,c#5/4 c#5/4"             => "0.0 natural, 0.0 sharp, 0.1 sharp"
  "c#4/4 bass c#4/4"           => "0.0 sharp, 0.1 sharp"
}

// How far each note's accidental ends before the column, in the order that the notes are written.
fn distances(text: Str) -> List<Int> {
  symbols = line("{text} | b4/4")
  column = heads(symbols).last() else panic("the second staff has a note")
  symbols.filter(is_accidental)
    .sorted_by(symbol => (symbol.source.voice else 0, symbol.source.note else 0))
    .map(symbol => column.left - symbol.rect.right)
}

test distances {
  "f#4/4"             => [18]
  // The highest is nearest, then the lowest, and then the middle one.
  "f#4,a#4,c#5/4"     => [136, 254, 18]
  // Those that are far enough apart share a column.
  "f#4,f#5/4"         => [18, 18]
  "d#4,f#4,d#5,f#5/4" => [18, 254, 136, 18]
  // They clear a ledger line, a head that has stepped aside, and another voice's accidental.
  "c#4/4"             => [48]
  "e5,f#5/4"          => [138]
  "a#4/4 & f#4/4"     => [18, 136]
  // A unison's are in the order of its heads.
  "f4,f#4/4"          => [136, 18]
}

// The first notes' signs and heads, from left to right.
fn first_notes(text: Str) -> Text {
  reading(line(text).filter(symbol => symbol.source.note == 0))
}

// The signs of a clashing unison are in the order of its heads, one for each.
test first_notes {
  // The natural would fit under the sharp, where the flat doesn't.
  "bb4,a#5/4 & b4/2"    => "natural flat half_head black_head"
  "f4/4 & f#4/2 & f4/1" => "sharp natural natural half_head whole_head black_head"
}

test "the thickest chord has room for every accidental" {
  var notes = List<Text>()
  for octave in 2..7 {
    for letter in "cdefgab".chars {
      for sign in ["bb", "b", "", "#", "##"] { notes.push("{letter}{sign}{octave}") }
    }
  }

  symbols = line("c5/4 {notes.join(",")}/8").filter(symbol => symbol.source.event is not none)
  expect symbols.count(is_accidental) == 175
  for at, symbol in symbols {
    if is_accidental(symbol) {
      expect symbols.count(other => other.rect.overlaps(symbol.rect)) == 1
    }
  }
}

test "a change of clef comes before the accidentals" {
  symbols = line("c5/4 bass c#3,e#3,g#3/4")
  clef = rects(symbols, :glyph(:small_f_clef))[0]
  expect symbols.filter(is_accidental).all(symbol => clef.right < symbol.rect.left)
}
