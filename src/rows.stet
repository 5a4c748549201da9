// The rows that the server saves. A form shows the message that follows each `where`.
import time
import ../share/plots { Compass, Plot }

pub type Name = Text
  where not it.is_blank() and it.char_count() <= 60, "Enter a name of up to 60 characters."

pub type Landmark = Text where it.char_count() <= 120, "Keep it to 120 characters."
pub type HouseNumber = Int where 1 <= it <= 9_999, "Enter a number from 1 to 9,999."

// A quarter has one open survey, which belongs to the year of its replastering day.
pub data Quarter { name: Name, replastering: time.Date }

pub fn Quarter.year(self) -> Int { @replastering.year }

pub data House {
  quarter_id: Text,
  number: HouseNumber,
  household: Name,
  landmark: Landmark = "",
  plot: Plot? = none,
}

pub fn House.name(self) -> Text { "{@number} {@household}" }

// ## Walls

// What's on the far side of a wall. A house is given by its id.
pub type Beyond = house(Text) | lane(Compass)

// A shared wall is always described from the house with the lower id, so there's only one way to
// write it down.
pub data Wall { quarter_id: Text, house_id: Text, beyond: Beyond }
  where if beyond is :house(neighbor_id) { house_id < neighbor_id } else { true }

// Returns none if both sides are the same house.
pub fn Wall.between(quarter_id: Str, house_id: Str, beyond: Beyond) -> Wall? {
  if beyond is :house(neighbor_id) and neighbor_id <= house_id {
    if neighbor_id == house_id { return none }
    return Wall { quarter_id, house_id: neighbor_id, beyond: :house(house_id) }
  }

  Wall { quarter_id, house_id, beyond }
}

// A wall is saved under an id that's made from its two sides, so it can't be listed twice.
pub fn Wall.id(self) -> Text {
  match @beyond {
    :house(neighbor_id) => "{@house_id}~{neighbor_id}"
    :lane(compass) => "{@house_id}~{compass.name}"
  }
}

spec fn Wall.parts(self, one: Text, other: Text) -> Bool {
  (@house_id == one and @beyond == :house(other)) or (@house_id == other and @beyond == :house(one))
}

pub proof fn two_houses_have_one_wall(first: Wall, second: Wall, one: Text, other: Text) {
  claim if first.parts(one, other) and second.parts(one, other) { first.id() == second.id() }
}
