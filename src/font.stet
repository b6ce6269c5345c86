// The sizes of the editor's symbols. Every other length is a fraction of the staff space.

import ./geometry { Rect }
import ./music { Alteration }

// As in SMuFL, a glyph's origin is on the line or space that it belongs to: the middle of a head, a
// dot or a digit, the line that a clef names, and the line that a whole rest hangs from. A flag's
// origin is the tip of its stem, and shorter notes repeat it.
pub type Glyph =
  | breve_head
  | whole_head
  | half_head
  | black_head
  | breve_rest
  | whole_rest
  | half_rest
  | quarter_rest
  | eighth_rest
  | sixteenth_rest
  | thirty_second_rest
  | sixty_fourth_rest
  | hundred_twenty_eighth_rest
  | natural
  | sharp
  | flat
  | double_sharp
  | double_flat
  | up_flag
  | down_flag
  | dot
  | g_clef
  | g_clef_8
  | f_clef
  | c_clef
  | small_g_clef
  | small_g_clef_8
  | small_f_clef
  | small_c_clef
  | time_0
  | time_1
  | time_2
  | time_3
  | time_4
  | time_5
  | time_6
  | time_7
  | time_8
  | time_9
  | tuplet_0
  | tuplet_1
  | tuplet_2
  | tuplet_3
  | tuplet_4
  | tuplet_5
  | tuplet_6
  | tuplet_7
  | tuplet_8
  | tuplet_9

pub table accidental_glyph(alteration: Alteration) -> Glyph {
  :natural      => :natural
  :sharp        => :sharp
  :flat         => :flat
  :double_sharp => :double_sharp
  :double_flat  => :double_flat
}

// A glyph's ink, measured from its origin with y growing downward.
pub data GlyphSize { glyph: Glyph, left: i32, top: i32, right: i32, bottom: i32 }

// With a smaller staff space, a stem would round to no width at all.
const min_staff_space = 16

// In the font's units, for a syllable's width or a line's height.
pub const max_words_size = 10_000_000

// In hundredths of a staff space.
const usual_words_height = 220

pub type FontError = staff_too_small | missing(Glyph) | empty(Glyph) | bad_words_height

FontError is Shown {
  fn text(self) -> Text {
    match self {
      :staff_too_small => "the staff space has to be at least {min_staff_space} units"
      :missing(glyph) => "the font has no size for {glyph.name}"
      :empty(glyph) => "the font's {glyph.name} has no width or no height"
      :bad_words_height =>
        "a line of words has to be 1 to {max_words_size.with_commas()} units high"
    }
  }
}

pub type Font { staff_space: i32, rects: List<Rect>, own_words_height: Int? = none }
  where staff_space >= min_staff_space

// `staff_space` is the distance from one staff line to the next, in any unit. Positions are whole
// numbers of that unit, so choose a fine one, such as 100 to the space. Each glyph needs a size,
// and if it has several, the last counts.
export fn Font.new(staff_space: i32, sizes: [GlyphSize]) -> Font fails FontError {
  if staff_space < min_staff_space { fail :staff_too_small }

  var rects = List<Rect>()
  for glyph in Glyph.all {
    size = sizes.last_where(each => each.glyph == glyph) else fail :missing(glyph)
    if size.left >= size.right or size.top >= size.bottom { fail :empty(glyph) }
    rects.push(Rect { left: size.left, top: size.top, right: size.right, bottom: size.bottom })
  }

  Font { staff_space, rects }
}

// Gives the height of a line of words, from 1 to 10,000,000 units. Otherwise it's 2.2 staff spaces.
export fn Font.set_words_height(edit self, height: Int) fails FontError {
  claim succeeds == (1 <= height <= 10_000_000)
  claim if succeeds { @words_height() == height } else { self == old self }

  if not 1 <= height <= max_words_size { fail :bad_words_height }
  @own_words_height = height
}

// Says what's wrong, in words.
export fn describe_font_error(error: FontError) -> Text { "{error}" }

// A length that's given in hundredths of a staff space.
pub fn Font.length(self, hundredths: Size) -> Int { Int(@staff_space) * hundredths / 100 }

// The same, rounded up, for a gap that mustn't be any smaller.
pub fn Font.at_least(self, hundredths: Size) -> Int {
  (Int(@staff_space) * hundredths).ceil_div(100)
}

pub fn Font.space(self) -> Int { @staff_space }

pub fn Font.words_height(self) -> Int { @own_words_height else @length(usual_words_height) }

// The thickness of a stem, a staff line or a ledger line.
pub fn Font.thin(self) -> Int { @length(12) }

// A position counts lines and spaces up from the staff's middle line, where y is 0.
pub fn Font.y(self, position: Int) -> Int { (-position * @space()).floor_div(2) }

// The glyph's rectangle, with its left edge at `left` and its origin at the height `y`.
pub fn Font.rect(self, glyph: Glyph, left: Int, y: Int) -> Rect {
  rect = @rects[Int(glyph)]
  rect.moved(left - rect.left, y)
}

pub fn Font.width(self, glyph: Glyph) -> Int { @rects[Int(glyph)].width() }

// A thin line, such as a staff's, that's centered on the height `y`.
pub fn Font.line(self, left: Int, right: Int, y: Int) -> Rect {
  top = y - @thin() / 2
  Rect { left, top, right, bottom: top + @thin() }
}
