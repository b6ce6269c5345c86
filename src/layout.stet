// What the editor gets back. Lengths are in the font's unit. Each system has its own coordinates,
// from its top left corner, with y growing downward.

import ./font { Glyph }
import ./geometry { Rect }

// What to draw in a symbol's rectangle. Lines fill theirs.
pub type Kind = glyph(Glyph) | staff_line | barline | bracket | brace

// What a symbol stands for, by its indexes in the score, so that a click can select it.
pub data Source {
  measure: Int,
  staff: Int,
  voice: Int? = none,
  event: Int? = none,
  note: Int? = none,
}

pub data Symbol { kind: Kind, rect: Rect, source: Source }

pub fn Symbol.moved(self, dx: Int, dy: Int) -> Symbol {
  Symbol { ..self, rect: @rect.moved(dx, dy) }
}

// A measure runs from the end of its opening signatures to the far side of its barline.
pub data MeasurePlace { measure: Int, left: Int, right: Int }

pub data System {
  width: Int,
  height: Int,
  // The height of each staff's middle line.
  staff_middles: List<Int>,
  measures: List<MeasurePlace>,
  symbols: List<Symbol>,
}

pub data Layout { systems: List<System> }
