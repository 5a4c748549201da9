// Puts her own changes into a copy of a quarter.
import ../../src/copies { CopiedWall, OwnChanges, QuarterCopy }

// Returns none if the copy has those changes already, or lacks some that came before them.
pub fn with_changes(quarter: QuarterCopy, changes: OwnChanges) -> QuarterCopy? {
  claim (result is not none) == (changes.since <= quarter.last_touch < changes.last_touch)
  claim if result is some(updated) {
    updated.last_touch == changes.last_touch and every wall: CopiedWall {
      updated.walls.has(wall)
        == (changes.walls.has(wall)
          or (quarter.walls.has(wall)
            and every it in changes.walls { it.shown.id != wall.shown.id }))
    }
  }

  if not (changes.since <= quarter.last_touch < changes.last_touch) { return none }
  other_houses = quarter.houses.filter(house => changes.houses.all(it => it.id != house.id))
  other_walls = quarter.walls.filter(wall => changes.walls.all(it => it.shown.id != wall.shown.id))
  QuarterCopy {
    ..quarter,
    houses: other_houses + changes.houses,
    walls: (other_walls + changes.walls).sorted_by(it => it.shown.id[..]),
    errands: changes.errands,
    last_touch: changes.last_touch,
  }
}
