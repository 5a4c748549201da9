// Listing a quarter's walls, which is a head mason's job.
import calls { Seen }
import server/backend { Staff }
import ./access
import ./houses
import ./rows { Beyond, Wall }
import ./state { State }

export mutation add(_: Staff, edit db: State, house_id: Text, beyond: Beyond) -> Text {
  list_wall(edit db, house_id, beyond)
}

pub fn list_wall(edit db: State, house_id: Str, beyond: Beyond) -> Text {
  house = access.house(db, house_id)
  if beyond is :house(neighbor_id)
      and access.house(db, neighbor_id).quarter_id != house.quarter_id {
    fail calls.invalid("Those houses are in different quarters.")
  }

  wall = Wall.between(house.quarter_id, house_id, beyond)
    else fail calls.invalid("A house can't share a wall with itself.")
  if db.walls.has(wall.id()) { fail calls.invalid("That wall is already listed.") }
  db.walls.insert(wall.id(), wall)
  wall.id()
}

// This is what the store's rules need to know of a loop that lists walls.
pub spec fn only_adds_walls(before: State, after: State) -> Bool {
  every id: Text {
    after.walls.row(id) == before.walls.row(id)
      or (not before.walls.has(id) and after.walls.row(id) is some(wall) and wall.has_id(id))
  }
}

// A wall never changes, so its id says all that the head mason saw.
export mutation remove(_: Staff, edit db: State, id: Text) {
  if db.is_reported_this_year(access.wall(db, id)) {
    fail calls.invalid("This wall has a report this year, so it can't be removed.")
  }

  db.walls.remove(id)
}

// Two houses that touch on the plan, but have no wall listed between them.
pub data Neighbors { house_id: Text, neighbor_id: Text, name: Text }

export query unlisted(_: Staff, db: State, quarter_id: Text) -> List<Neighbors> {
  find_unlisted(db, quarter_id)
}

export mutation add_unlisted(
  _: Staff,
  edit db: State,
  quarter_id: Text,
  seen: Seen<List<Neighbors>>,
) {
  pairs = find_unlisted(db, quarter_id)
  seen.check_unchanged(pairs)
  for pair in pairs {
    invariant only_adds_walls(old db, db)

    _ = list_wall(edit db, pair.house_id, :house(pair.neighbor_id))
  }
}

pub fn find_unlisted(db: State, quarter_id: Str) -> List<Neighbors> {
  listed = houses.in_quarter(db, quarter_id)
  var pairs = List<Neighbors>()
  for i, house in listed {
    plot = house.details.plot else continue
    for neighbor in listed[i + 1..] {
      if plot.border(neighbor.details.plot else continue) is none { continue }
      wall = Wall.between(quarter_id, house.id, :house(neighbor.id)) else continue
      if db.walls.has(wall.id()) { continue }
      pairs.push(Neighbors {
        house_id: house.id,
        neighbor_id: neighbor.id,
        name: "{house.name} / {neighbor.name}",
      })
    }
  }

  pairs
}
