// Where houses stand on a quarter's plan, which is a grid of squares with north at the top.

pub const plan_columns = 30
pub const plan_rows = 20

pub type Compass = north | east | south | west

// A rectangle, by the grid lines along its edges.
pub data Plot { left: Int, top: Int, right: Int, bottom: Int }
  where 0 <= left < right <= plan_columns and 0 <= top < bottom <= plan_rows

pub fn Plot.overlaps(self, other: Plot) -> Bool {
  @left < other.right and other.left < @right and @top < other.bottom and other.top < @bottom
}
