// A font for the tests, with the proportions of a real one and 100 units to the staff space.

import /src/font { Font, Glyph, GlyphSize }

pub fn sizes() -> List<GlyphSize> {
  Glyph.all.map(glyph => {
    (width, top, bottom) = shape(glyph)
    GlyphSize { glyph, left: 0, top: i32(top), right: i32(width), bottom: i32(bottom) }
  })
}

pub fn plain_font() -> Font {
  Font.new(100, sizes()) catch _ { panic("the tests' font is complete") }
}

fn shape(glyph: Glyph) -> (Int, Int, Int) {
  match glyph {
    :breve_head => (240, -50, 50)
    :whole_head => (170, -50, 50)
    :half_head | :black_head => (120, -50, 50)
    :breve_rest => (50, -100, 0)
    :whole_rest => (110, 0, 50)
    :half_rest => (110, -50, 0)
    :quarter_rest => (110, -150, 150)
    :eighth_rest => (100, -70, 100)
    :sixteenth_rest => (130, -70, 200)
    :thirty_second_rest | :sixty_fourth_rest | :hundred_twenty_eighth_rest => (170, -170, 300)
    :natural => (70, -135, 135)
    :sharp => (100, -140, 140)
    :flat => (90, -175, 70)
    :double_sharp => (100, -50, 50)
    :double_flat => (165, -175, 70)
    :up_flag => (105, 0, 300)
    :down_flag => (120, -300, 0)
    :dot => (40, -20, 20)
    :g_clef | :g_clef_8 => (270, -440, 260)
    :f_clef => (275, -105, 255)
    :c_clef => (280, -200, 200)
    :small_g_clef | :small_g_clef_8 | :small_f_clef | :small_c_clef => (190, -280, 180)
    else => if glyph.name.starts_with("time") { (170, -100, 100) } else { (100, -70, 70) }
  }
}
