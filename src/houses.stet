// The houses of a quarter, which a head mason lists.
import calls { Edit, Seen }
import json { Json }
import server/backend { Staff, Tx, User }
import ../share/plots { Plot }
import ./access
import ./rows { House, Landmark, Name }
import ./state { State }

pub type HouseNumber = rows.HouseNumber

pub data HouseDetails is Json {
  number: HouseNumber,
  household: Name,
  landmark: Landmark = "",
  plot: Plot? = none,
}

pub data ShownHouse is Json { key id: Text, name: Text, details: HouseDetails }

fn HouseDetails.new(house: House) -> HouseDetails {
  House { number, household, landmark, plot, .. } = house
  HouseDetails { number, household, landmark, plot }
}

pub fn ShownHouse.new(id: Str, house: House) -> ShownHouse {
  ShownHouse { id, name: house.name(), details: HouseDetails(house) }
}

pub spec fn ShownHouse.is_listed_in(self, db: State, quarter_id: Str) -> Bool {
  saved = db.houses.row(@id) else return false
  saved.quarter_id == quarter_id and saved.number == @details.number
}

// Returns them in the order of their numbers.
pub fn in_quarter(db: State, quarter_id: Str) -> List<ShownHouse> {
  claim succeeds == db.quarters.has(quarter_id)
  claim if succeeds {
    every it in result { it.is_listed_in(db, quarter_id) }
  }

  claim if succeeds { result.all_distinct(it => it.id) }
  claim if succeeds {
    every id: Text {
      if db.houses.row(id)?.quarter_id == quarter_id {
        any it in result { it.id == id }
      }
    }
  }

  access.houses(db, quarter_id)
    .map(((id, house)) => ShownHouse(id, house))
    .sorted_by(house => house.details.number)
}

export query list(_user: User, db: State, quarter_id: Text) -> List<ShownHouse> {
  in_quarter(db, quarter_id)
}

export mutation add(
  _: Staff,
  edit db: State,
  edit tx: Tx,
  quarter_id: Text,
  details: HouseDetails,
) -> Text {
  id = tx.new_id()
  db.houses.insert(id, checked_house(db, quarter_id, id, details))
  id
}

export mutation update(
  _: Staff,
  edit db: State,
  id: Text,
  change: Edit<HouseDetails>,
) -> HouseDetails {
  saved = access.house(db, id)
  details = change.over(HouseDetails(saved))
  db.houses.put(id, checked_house(db, saved.quarter_id, id, details))
  details
}

export mutation remove(_: Staff, edit db: State, seen: Seen<ShownHouse>) {
  id = seen.value.id
  seen.check_unchanged(ShownHouse(id, access.house(db, id)))
  if db.walls.count_by(it => it.house, id) > 0 {
    fail calls.invalid("Remove this house's walls first.")
  }

  db.houses.remove(id)
  db.errands.remove(id)
}

// Returns the row to save, unless another house has its number or its ground.
fn checked_house(db: State, quarter_id: Str, id: Str, details: HouseDetails) -> House {
  HouseDetails { number, household, landmark, plot } = details
  for (other_id, other) in access.houses(db, quarter_id) {
    if other_id == id { continue }
    if other.number == number {
      fail calls.invalid("Number {number} is already the {other.household} house.", field: "number")
    }

    if plot is some(wanted) and other.plot is some(taken) and wanted.overlaps(taken) {
      fail calls.invalid("On the plan, that would overlap {other.name()}.")
    }
  }

  House { quarter_id, number, household, landmark, plot }
}
