// Where houses stand on a quarter's plan, which is a grid of squares with north at the top.
import json { Json }

pub const plan_columns = 30
pub const plan_rows = 20

pub type Compass = north | east | south | west

// A rectangle, by the grid lines along its edges.
pub data Plot is Json { left: Int, top: Int, right: Int, bottom: Int }
  where 0 <= left < right <= plan_columns and 0 <= top < bottom <= plan_rows

pub fn Plot.overlaps(self, other: Plot) -> Bool {
  @left < other.right and other.left < @right and @top < other.bottom and other.top < @bottom
}

// Returns the smallest plot that covers both.
pub fn Plot.joined(self, other: Plot) -> Plot {
  Plot {
    left: min(@left, other.left),
    top: min(@top, other.top),
    right: max(@right, other.right),
    bottom: max(@bottom, other.bottom),
  }
}

// A stretch of one of the grid's lines.
pub data Line { x1: Int, y1: Int, x2: Int, y2: Int }

fn Line.has_length(self) -> Bool { (@x1 == @x2 and @y1 < @y2) or (@y1 == @y2 and @x1 < @x2) }

// Returns what's left of it on either side of `gap`.
fn Line.without(self, gap: Line) -> List<Line> {
  (x1, x2) = (max(@x1, gap.x1), min(@x2, gap.x2))
  (y1, y2) = (max(@y1, gap.y1), min(@y2, gap.y2))
  if not Line { x1, y1, x2, y2 }.has_length() { return [copy self] }
  ends = [Line { ..self, x2: x1, y2: y1 }, Line { ..self, x1: x2, y1: y2 }]
  ends.filter(line => line.has_length())
}

fn Plot.edge(self, compass: Compass) -> Line {
  match compass {
    :north => Line { x1: @left, y1: @top, x2: @right, y2: @top }
    :east => Line { x1: @right, y1: @top, x2: @right, y2: @bottom }
    :south => Line { x1: @left, y1: @bottom, x2: @right, y2: @bottom }
    :west => Line { x1: @left, y1: @top, x2: @left, y2: @bottom }
  }
}

// Returns the stretches of one side that face open ground, which is where a lane wall stands.
pub fn Plot.frontage(self, compass: Compass, placed: [Plot]) -> List<Line> {
  var open: List<Line> = [@edge(compass)]
  for other in placed {
    shared = @border(other) else continue
    open = open.flat_map(line => line.without(shared))
  }

  open
}

// Returns the line along which two plots touch. Meeting at a corner doesn't count.
pub fn Plot.border(self, other: Plot) -> Line? {
  (x1, x2) = (max(@left, other.left), min(@right, other.right))
  (y1, y2) = (max(@top, other.top), min(@bottom, other.bottom))
  line = Line { x1, y1, x2, y2 }
  if line.has_length() { line } else { none }
}

test "plots share a border only where they touch along a side" {
  house = Plot { left: 2, top: 2, right: 5, bottom: 5 }
  expect house.border(Plot { left: 5, top: 4, right: 8, bottom: 9 })
    == Line { x1: 5, y1: 4, x2: 5, y2: 5 }
  expect house.border(Plot { left: 0, top: 0, right: 9, bottom: 2 }) == house.edge(:north)
  expect house.border(Plot { left: 5, top: 5, right: 8, bottom: 8 }) is none
  expect house.border(Plot { left: 6, top: 2, right: 8, bottom: 5 }) is none
}
