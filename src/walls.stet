// Listing a quarter's walls, which is a head mason's job.
import calls
import server/backend { Staff }
import ./access
import ./rows { Beyond, Wall }
import ./state { State }

export mutation add(_: Staff, edit db: State, house_id: Text, beyond: Beyond) -> Text {
  house = access.house(db, house_id)
  if beyond is :house(neighbor_id)
      and access.house(db, neighbor_id).quarter_id != house.quarter_id {
    fail calls.invalid("Those houses are in different quarters.")
  }

  wall = Wall.between(house.quarter_id, house_id, beyond)
    else fail calls.invalid("A house can't share a wall with itself.")
  if db.walls.has(wall.id()) { fail calls.invalid("That wall is already listed.") }
  db.walls.insert(wall.id(), wall)
  wall.id()
}

// A wall never changes, so its id says all that the head mason saw.
export mutation remove(_: Staff, edit db: State, id: Text) {
  if db.is_reported_this_year(access.wall(db, id)) {
    fail calls.invalid("This wall has a report this year, so it can't be removed.")
  }

  db.walls.remove(id)
}
