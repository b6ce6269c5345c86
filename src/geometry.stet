// Rectangles in the editor's units, with x growing to the right and y growing downward.

// Further than anything on a staff can reach, in any font.
pub const endless = 1 << 60

pub data Rect { left: Int, top: Int, right: Int, bottom: Int }

pub fn Rect.width(self) -> Int { @right - @left }
pub fn Rect.height(self) -> Int { @bottom - @top }

pub fn Rect.moved(self, dx: Int, dy: Int) -> Rect {
  Rect { left: @left + dx, top: @top + dy, right: @right + dx, bottom: @bottom + dy }
}

pub fn Rect.padded(self, x: Int, y: Int) -> Rect {
  Rect { left: @left - x, top: @top - y, right: @right + x, bottom: @bottom + y }
}

// Rectangles that only touch don't overlap.
pub fn Rect.overlaps(self, other: Rect) -> Bool {
  @left < other.right and other.left < @right and @top < other.bottom and other.top < @bottom
}

// The smallest rectangle around all of these.
pub fn bounds(rects: [Rect]) -> Rect {
  require not rects.is_empty()
  claim every rect in rects {
    result.left <= rect.left
      and result.top <= rect.top
      and rect.right <= result.right
      and rect.bottom <= result.bottom
  }

  var all = rects[0]
  for rect in rects {
    all = Rect {
      left: min(all.left, rect.left),
      top: min(all.top, rect.top),
      right: max(all.right, rect.right),
      bottom: max(all.bottom, rect.bottom),
    }
  }

  all
}

pub table Way | dx: Int | dy: Int {
  left        | -1      | 0
  right       | 1       | 0
  up          | 0       | -1
  down        | 0       | 1
}

// Which way a stem points, or a tie bends.
pub table Direction | dy: Int | way: Way {
  up                | -1      | :up
  down              | 1       | :down
}

pub fn Rect.slid(self, way: Way, distance: Int) -> Rect {
  @moved(way.dx * distance, way.dy * distance)
}

// Whether `rect`, once it's moved by dx and dy, has a gap or a shared edge with `other`.
pub spec fn is_clear(rect: Rect, dx: Int, dy: Int, other: Rect) -> Bool {
  rect.right + dx <= other.left
    or other.right <= rect.left + dx
    or rect.bottom + dy <= other.top
    or other.bottom <= rect.top + dy
}

spec fn are_clear(movers: [Rect], obstacles: [Rect], way: Way, distance: Int) -> Bool {
  every mover in movers {
    every obstacle in obstacles {
      is_clear(mover, way.dx * distance, way.dy * distance, obstacle)
    }
  }
}

// Returns the least distance that `movers` have to slide, together, to overlap no obstacle. They
// may come to rest in a gap between obstacles.
pub fn clearance(movers: [Rect], obstacles: [Rect], way: Way) -> Int {
  claim result >= 0 and are_clear(movers, obstacles, way, result)
  claim every less in 0..result { not are_clear(movers, obstacles, way, less) }

  var distance = 0
  loop {
    distance = past_overlap(movers, obstacles, way, distance) else return distance
  }
}

// If a mover overlaps an obstacle at `distance`, returns the distance at which it has passed that
// one.
fn past_overlap(movers: [Rect], obstacles: [Rect], way: Way, distance: Int) -> Int? {
  claim if result is some(past) {
    past > distance and every less in distance..past { not are_clear(movers, obstacles, way, less) }
  } else {
    are_clear(movers, obstacles, way, distance)
  }

  for mover in movers {
    slid = mover.slid(way, distance)
    obstacle = obstacles.first_where(each => slid.overlaps(each)) else continue
    return match way {
      :left => mover.right - obstacle.left
      :right => obstacle.right - mover.left
      :up => mover.bottom - obstacle.top
      :down => obstacle.bottom - mover.top
    }
  }

  none
}
