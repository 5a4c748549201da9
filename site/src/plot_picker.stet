// Puts a house on the plan, by two of its opposite corners.
import editing { Draft }
import ../../share/plots { Plot, plan_columns, plan_rows }
import ../../src/houses { ShownHouse }

pub view PlotPicker(edit plot: Draft<Plot?>, others: List<ShownHouse>) {
  var cursor = square_at(0, 0)
  var first_corner: Plot? = none

  fn pick() {
    @plot.set((@first_corner else @cursor).joined(@cursor))
    @first_corner = if @first_corner is none { @cursor } else { none }
  }

  fn move(right: Int, down: Int) {
    @cursor = square_at(@cursor.left + right, @cursor.top + down)
  }

  <div class="stack picker">
    <div class="row">
      <span role="status">
        if @first_corner is not none {
          "Now tap the opposite corner."
        } else if @plot.value() is some(placed) {
          "It covers {placed.right - placed.left} × {placed.bottom - placed.top} squares."
        } else {
          "To put it on the plan, tap one of its corners."
        }
      </span>
      if @plot.is_on() {
        <button
          type="button"
          class="link end"
          on.click={
            @plot.switch(false)
            @first_corner = none
          }
        >
          "Take it off the plan"
        </button>
      }
    </div>
    <div
      role="application"
      aria-label="Place on the plan"
      aria-description="Move with the arrow keys, and press Enter at each of two opposite corners."
      tabindex="0"
      form-part={edit @plot}
      on.keydown.left.prevent={move(-1, 0)}
      on.keydown.right.prevent={move(1, 0)}
      on.keydown.up.prevent={move(0, -1)}
      on.keydown.down.prevent={move(0, 1)}
      on.keydown.enter.prevent={pick()}
    >
      <svg
        viewBox="0 0 {plan_columns} {plan_rows}"
        role="presentation"
        on.click={
          @cursor = square_at(
            line_before(event.x / event.width, plan_columns),
            line_before(event.y / event.height, plan_rows),
          )
          pick()
        }
      >
        for x in 0..=plan_columns { <path d="M{x} 0V{plan_rows}"/> }
        for y in 0..=plan_rows { <path d="M0 {y}H{plan_columns}"/> }
        for other in others {
          taken = other.details.plot else continue
          <Rectangle plot={taken} class="taken"/>
          <text x={F64(taken.left + taken.right) / 2.0} y={F64(taken.top + taken.bottom) / 2.0}>
            "{other.details.number}"
          </text>
        }
        if @plot.value() is some(placed) { <Rectangle plot={placed} class="placed"/> }
        <Rectangle plot={@cursor} class="cursor"/>
      </svg>
    </div>
  </div>
}

view Rectangle(plot: Plot, ...rect) {
  <rect
    x={plot.left}
    y={plot.top}
    width={plot.right - plot.left}
    height={plot.bottom - plot.top}
    ...
  />
}

fn line_before(share: F64, count: Int) -> Int {
  (share * F64(count)).floor().to_int_clamped(0, count)
}

fn square_at(column: Int, row: Int) -> Plot {
  (left, top) = (column.clamp(0, plan_columns - 1), row.clamp(0, plan_rows - 1))
  Plot { left, top, right: left + 1, bottom: top + 1 }
}
