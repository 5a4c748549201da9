// The quarters that scenes are set in.
import calls { Edit, Seen }
import time
import server/scenarios { TestClient }
import ../../share/plots { Plot }
import ../houses { HouseDetails }
import ../quarters { QuarterDetails }
import ../rows { HouseNumber, Name }
import ../walls

pub fn day(text: Str) -> time.Date { time.Date.parse(text) else panic("not a date") }

// A scene starts on 2027-03-01, which is 40 days before this quarter's replastering.
pub fn add_quarter(mason: TestClient, name: Name = "Sankoré") -> Text {
  mason.send(Server.quarters.add(QuarterDetails { name, replastering: day("2027-04-10") }))
}

// These houses stand in a row from west to east, and each touches the next.
pub fn add_house(mason: TestClient, quarter_id: Str, number: HouseNumber, household: Name) -> Text {
  plot = Plot { left: number * 3, top: 2, right: number * 3 + 3, bottom: 5 }
  mason.send(Server.houses.add(quarter_id, HouseDetails { number, household, plot }))
}

// Brings the replastering day forward to the scene's first.
pub fn replaster_today(mason: TestClient, quarter_id: Str) -> QuarterDetails {
  details = mason.send(Server.quarters.one(quarter_id)).details
  today = QuarterDetails { ..details, replastering: day("2027-03-01") }
  mason.send(Server.quarters.update(quarter_id, Edit.of(details, today)))
}

pub fn close_year_today(mason: TestClient, quarter_id: Str) {
  seen = Seen.of(replaster_today(mason, quarter_id))
  mason.send(Server.quarters.open_next_survey(quarter_id, seen, day("2028-04-08")))
}

// ## Three houses

// The ids of a quarter with three houses in a row, the two walls between them, and a lane wall.
pub data Street {
  quarter: Text,
  cisse: Text,
  toure: Text,
  maiga: Text,
  cisse_toure: Text,
  toure_maiga: Text,
  maiga_lane: Text,
}

pub fn add_street(mason: TestClient, name: Str = "Sankoré") -> Street {
  quarter = add_quarter(mason, name)
  cisse = add_house(mason, quarter, 1, "Cissé")
  toure = add_house(mason, quarter, 2, "Touré")
  maiga = add_house(mason, quarter, 3, "Maïga")
  cisse_toure = mason.send(Server.walls.add(cisse, :house(toure)))
  toure_maiga = mason.send(Server.walls.add(maiga, :house(toure)))
  maiga_lane = mason.send(Server.walls.add(maiga, :lane(:east)))
  Street { quarter, cisse, toure, maiga, cisse_toure, toure_maiga, maiga_lane }
}

// ## Eight houses

// The ids of a quarter with houses 1 to 8 in a row.
pub data Row { quarter: Text, houses: List<Text>, walls: List<Text> }

pub fn Row.house(self, number: Int) -> Text { @houses[number - 1] }

// Returns the wall between that house and the next, whose near face is in that house.
pub fn Row.wall(self, number: Int) -> Text { @walls[number - 1] }

pub fn Row.at(self, screen: Str) -> Text { "/quarters/{@quarter}{screen}" }

pub fn name_of(number: Int) -> Text { "{number} {"ABCDEFGH"[number - 1..number]}" }

pub fn add_row(mason: TestClient) -> Row {
  var row = Row { quarter: add_quarter(mason), houses: [], walls: [] }
  for i, household in ["A", "B", "C", "D", "E", "F", "G", "H"] {
    house = add_house(mason, row.quarter, i + 1, household)
    if row.houses.last() is some(neighbor) {
      row.walls.push(mason.send(Server.walls.add(neighbor, :house(house))))
    }

    row.houses.push(house)
  }

  row
}
