// The houses are crowded into a corner of the plan, so that many of them touch.
const ground = 10

type Corner = Int where 0 <= it <= 5
type Length = Int where 1 <= it <= 5

// From one square of the grid to the next, which crosses one piece of a grid line.
table step(compass: Compass) -> (Int, Int) {
  :north => (0, -1)
  :east  => (1, 0)
  :south => (0, 1)
  :west  => (-1, 0)
}

test "a wall lies just between its two houses, or between its house and open ground" (
  wanted: List<(Corner, Corner, Length, Length)>,
) {
  var placed = List<Plot>()
  for (left, top, width, height) in wanted {
    plot = Plot { left, top, right: left + width, bottom: top + height }
    if not placed.any(other => other.overlaps(plot)) { placed.push(plot) }
  }

  for plot in placed {
    for compass in Compass.all {
      expect pieces(plot.frontage(compass, placed)) == crossed(placed, plot, compass, none)
    }

    for other in placed {
      if other == plot { continue }
      border: List<Line> = if plot.border(other) is some(line) { [line] } else { [] }
      between = Compass.all.flat_map(compass => crossed(placed, plot, compass, other))
      expect pieces(border) == between
    }
  }
}

// A piece of a grid line is one square long, and is named by its two ends.
type Piece = (Int, Int, Int, Int)

fn pieces(lines: [Line]) -> List<Piece> {
  var found = List<Piece>()
  for line in lines {
    expect line.x1 < line.x2 or line.y1 < line.y2
    for x in line.x1..line.x2 { found.push((x, line.y1, x + 1, line.y2)) }
    for y in line.y1..line.y2 { found.push((line.x1, y, line.x2, y + 1)) }
  }

  found.sorted()
}

// Returns where a step that way leads out of the house and into `beyond`, which is none for open
// ground.
fn crossed(placed: [Plot], house: Plot, compass: Compass, beyond: Plot?) -> List<Piece> {
  (right, down) = step(compass)
  var found = List<Piece>()
  for x in 0..ground {
    for y in 0..ground {
      (to_x, to_y) = (x + right, y + down)
      if house_at(placed, x, y) == house and house_at(placed, to_x, to_y) == beyond {
        found.push((max(x, to_x), max(y, to_y), min(x, to_x) + 1, min(y, to_y) + 1))
      }
    }
  }

  found.sorted()
}

fn house_at(placed: [Plot], x: Int, y: Int) -> Plot? {
  placed.first_where(plot => plot.left <= x < plot.right and plot.top <= y < plot.bottom)
}
