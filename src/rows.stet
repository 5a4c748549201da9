// The rows that the server saves. A form shows the message that follows each `where`.
import json { Json }
import time
import ../share/findings { Findings }
import ../share/plots { Compass, Plot }

pub type Name = Text
  where not it.is_blank() and it.char_count() <= 60, "Enter a name of up to 60 characters."

pub type Landmark = Text where it.char_count() <= 120, "Keep it to 120 characters."
pub type Note = Text where it.char_count() <= 500, "Keep the note to 500 characters."
pub type HouseNumber = Int where 1 <= it <= 9_999, "Enter a number from 1 to 9,999."

// A quarter has one open survey, which belongs to the year of its replastering day.
// Archiving it only moves it out of the way on the first screen.
pub data Quarter { name: Name, replastering: time.Date, is_archived: Bool = false }

pub fn Quarter.year(self) -> Int { @replastering.year }

pub data House {
  quarter_id: Text,
  number: HouseNumber,
  household: Name,
  landmark: Landmark = "",
  plot: Plot? = none,
}

pub fn House.name(self) -> Text { "{@number} {@household}" }

// ## Walls

// What's on the far side of a wall. A house is given by its id.
pub type Beyond = house(Text) | lane(Compass)

// A shared wall is always described from the house with the lower id, so there's only one way to
// write it down.
pub data Wall { quarter_id: Text, house_id: Text, beyond: Beyond }
  where if beyond is :house(neighbor_id) { house_id < neighbor_id } else { true }

// Returns none if both sides are the same house.
pub fn Wall.between(quarter_id: Str, house_id: Str, beyond: Beyond) -> Wall? {
  if beyond is :house(neighbor_id) and neighbor_id <= house_id {
    if neighbor_id == house_id { return none }
    return Wall { quarter_id, house_id: neighbor_id, beyond: :house(house_id) }
  }

  Wall { quarter_id, house_id, beyond }
}

// A wall is saved under an id that's made from its two sides, so it can't be listed twice.
pub fn Wall.id(self) -> Text {
  claim @has_id(result)

  match @beyond {
    :house(neighbor_id) => "{@house_id}~{neighbor_id}"
    :lane(compass) => "{@house_id}~{compass.name}"
  }
}

pub spec fn Wall.has_id(self, id: Str) -> Bool {
  match @beyond {
    :house(neighbor_id) => id == "{@house_id}~{neighbor_id}"
    :lane(compass) => id == "{@house_id}~{compass.name}"
  }
}

spec fn Wall.parts(self, one: Text, other: Text) -> Bool {
  (@house_id == one and @beyond == :house(other)) or (@house_id == other and @beyond == :house(one))
}

pub proof fn two_houses_have_one_wall(first: Wall, second: Wall, one: Text, other: Text) {
  claim if first.parts(one, other) and second.parts(one, other) { first.id() == second.id() }
}

// ## Reports

// The near face is inside the wall's own house, and the far one looks onto what's beyond.
pub type Side = near | far

// One face of a wall, in one year's survey.
pub data FaceId is Json { wall_id: Text, year: Int, side: Side }

pub type FaceKey = (Text, Int, Int)

pub fn FaceId.key(self) -> FaceKey { (@wall_id, @year, Int(@side)) }

pub fn Wall.face(self, year: Int, side: Side) -> FaceId { FaceId { wall_id: @id(), year, side } }

// Returns the id of the house to visit to see that side.
pub fn Wall.seen_from(self, side: Side) -> Text {
  if side is :far and @beyond is :house(neighbor_id) { neighbor_id } else { @house_id }
}

// The sample quarter's surveyors have names, but no accounts.
pub type Author = member(id: Text) | made_up(name: Text)

// The part of a report that its author writes.
pub data Observation is Json { findings: Findings, note: Note = "" }

// The two days of a report that waited on a phone. `written` is by the phone's clock, so it's only
// shown, and no rule goes by it.
pub data Delay is Json { written: time.Date, arrived: time.Date }

// Returns none unless it was written on an earlier day.
pub fn Delay.of(written: time.Date, now: Moment) -> Delay? {
  arrived = time.date(now)
  if written < arrived { Delay { written, arrived } } else { none }
}

pub data Report {
  quarter_id: Text,
  face: FaceId,
  author: Author,
  observation: Observation,
  revision: Int = 1,
  saved_at: Moment,
  delay: Delay? = none,
}

pub fn Report.is_by(self, user_id: Str) -> Bool { @author is :member(id) and id == user_id }

pub fn Report.corrected(self, observation: Observation, now: Moment) -> Report {
  Report { ..self, observation, revision: @revision + 1, saved_at: now }
}

// ## Receipts

// The latest version to arrive of a report that a phone stored, and the revision that it left.
// `is_origin` says that nothing else had a hand in the saved report.
pub data Filed { version: Int, report_id: Text, revision: Int, is_origin: Bool }

// What became of something that a phone stored.
pub type Receipt = report(Filed) | photo(report_id: Text, id: Text) | discarded

// ## Errands

pub type ErrandStatus = going | nobody_home

// The last thing that a surveyor said about visiting a house. It only counts on its own day.
pub data Errand { surveyor_id: Text, day: time.Date, status: ErrandStatus }

// ## Touches

// Someone's latest change to a wall's reports, photos, choices or repair, or to a house's errand.
// Each person's changes in a quarter are numbered from 1, so that her phone can ask for those that
// its copy lacks.
pub data Touch { quarter_id: Text, number: Int }
