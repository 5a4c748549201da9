// A quarter from above, with each wall in the color of its verdict.
import ../../share/plots { Line, Plot }
import ../../share/verdicts { Verdict }
import ../../src/houses { ShownHouse }
import ../../src/survey { ShownWall }
import ./progress { Progress, Stage, stage_title }

// The side of one of the grid's squares, in the drawing's units.
const square = 40

// `next_id` is the house to visit next, which is marked.
pub view Plan(
  quarter_id: Str,
  next_id: Text?,
  all_houses: List<ShownHouse>,
  walls: List<ShownWall>,
) {
  live placed = plots_by_house(all_houses)

  <svg class="plan" viewBox={view_box(@placed.values())} role="group" aria-label="Houses and walls">
    for house in all_houses {
      plot = house.details.plot else continue
      <HouseShape
        quarter_id={quarter_id}
        is_next={next_id == house.id}
        house={house}
        plot={plot}
        stage={Progress.of_house(walls, house.id).stage()}
      />
    }
    for wall in walls {
      lines = lines_of(wall, @placed)
      if not lines.is_empty() { <WallLines wall={wall} lines={lines}/> }
    }
  </svg>
}

// Each link is inside a <g>, since one that's at the top of a view isn't drawn in an <svg>.
view HouseShape(quarter_id: Str, house: ShownHouse, plot: Plot, stage: Stage, is_next: Bool) {
  (width, height) = ((plot.right - plot.left) * square, (plot.bottom - plot.top) * square)
  (x, y) = (plot.left * square + width / 2, plot.top * square + height / 2)
  name_fits = height > square and house.details.household.char_count() * 10 + 16 <= width

  <g class="house house-{stage.name}" class.next={is_next}>
    <a href="/quarters/{quarter_id}/visits/{house.id}">
      <title>"{house.name}: {stage_title(stage)}"</title>
      <rect x={plot.left * square} y={plot.top * square} width={width} height={height}/>
      if is_next {
        <circle cx={x} cy={if name_fits { y - 12 } else { y }} r="18"/>
      }
      <text class="house-number" x={x} y={if name_fits { y - 4 } else { y + 8 }}>
        "{house.details.number}"
      </text>
      if name_fits {
        <text x={x} y={y + 23}>{house.details.household}</text>
      }
    </a>
  </g>
}

view WallLines(wall: ShownWall, lines: List<Line>) {
  path = lines.map(path_along).join("")

  <g class="wall verdict-{wall.verdict.name}">
    <a href="/quarters/{wall.quarter_id}/walls/{wall.id}">
      <title>"{wall.name}: {wall.verdict.title}"</title>
      <path class="target" d={path}/>
      <path class="stroke" d={path}/>
    </a>
  </g>
}

// A wall stops short of its corners, so that two in a row can be told apart.
fn path_along(line: Line) -> Text {
  (dx, dy) = if line.x1 == line.x2 { (0, 9) } else { (9, 0) }
  "M{line.x1 * square + dx} {line.y1 * square + dy}L{line.x2 * square - dx} {line.y2 * square - dy}"
}

pub view Legend(all_houses: List<ShownHouse>, walls: List<ShownWall>) {
  live placed = plots_by_house(all_houses)
  live undrawn = walls.count(wall => lines_of(wall, @placed).is_empty())

  <ul class="legend">
    for verdict in Verdict.all {
      <li>
        <svg viewBox="0 0 48 20" aria-hidden="true">
          <g class="verdict-{verdict.name}"><path class="stroke" d="M2 10H46"/></g>
        </svg>
        "{verdict.title} ({walls.count(wall => wall.verdict == verdict)})"
      </li>
    }
  </ul>
  <p class="muted">
    "Unshaded houses haven't been visited, and the ringed one is next. Tap a house or a wall to open it."
    if @undrawn > 0 {
      " The register has {@undrawn.with_noun("more wall", "more walls")}, with no place on the plan."
    }
  </p>
}

fn plots_by_house(all_houses: [ShownHouse]) -> Map<Text, Plot> {
  var placed = Map<Text, Plot>()
  for house in all_houses {
    if house.details.plot is some(plot) { placed[house.id] = plot }
  }

  placed
}

// There are none if one of the wall's houses isn't on the plan, or the two don't touch there. Nor
// are there for a lane wall whose whole side is against other houses.
fn lines_of(wall: ShownWall, placed: Map<Text, Plot>) -> List<Line> {
  near = placed.get(wall.near.house_id) else return []
  if wall.lane is some(compass) { return near.frontage(compass, placed.values()) }
  far = placed.get(wall.far.house_id) else return []
  [near.border(far) else return []]
}

// Frames the houses, with enough ground around a small group that they aren't drawn huge.
fn view_box(placed: [Plot]) -> Text {
  var all = placed.first() else Plot { left: 0, top: 0, right: 1, bottom: 1 }
  for plot in placed { all = all.joined(plot) }
  height = max(all.bottom - all.top + 2, 8) * square
  width = max(max(all.right - all.left + 2, 16) * square, height)
  "{((all.left + all.right) * square - width) / 2} {((all.top + all.bottom) * square - height) / 2} {width} {height}"
}
