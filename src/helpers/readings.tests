// What the server now says.
import csv
import server/scenarios { TestClient }
import ../copies
import ../repairs
import ../rows { Side }
import ../sheets { ShownReport }
import ../survey { ShownWall }
import ../visits
import ./town { Row, Street }

// Returns the wall between the Cissé and Touré houses.
pub fn first_wall(client: TestClient, street: Street) -> ShownWall {
  copy client.send(Server.survey.walls(street.quarter))[0]
}

pub fn wall_of(client: TestClient, row: Row, number: Int) -> ShownWall {
  copy client.send(Server.sheets.of_wall(row.wall(number))).near.wall
}

pub fn reports_on(client: TestClient, wall_id: Str, side: Side) -> List<ShownReport> {
  sheet = client.send(Server.sheets.of_wall(wall_id))
  if side is :near { sheet.near.reports } else { sheet.far.reports }
}

// Returns how many photos each report on that face has.
pub fn photo_counts(client: TestClient, wall_id: Str, side: Side) -> List<Int> {
  reports_on(client, wall_id, side).map(it => Int(it.photo_ids.size))
}

// Returns each of the row's reports, as in "Awa on 1 A / 2 B from 2 B: 16".
pub fn read_reports(client: TestClient, row: Row) -> List<Text> {
  var found = List<Text>()
  for wall in client.send(Server.copies.of_quarter(row.quarter)).walls {
    for (shown, face) in [(wall.shown.near, wall.near), (wall.shown.far, wall.far)] {
      for it in face.reports {
        worry = it.observation.findings.worry()
        found.push("{it.author} on {wall.shown.name} from {shown.label}: {worry}")
      }
    }
  }

  found
}

// Returns the houses to visit by number, as in "3 (worry 16), 4, 5".
pub fn visit_order(client: TestClient, quarter_id: Str) -> Text {
  client.send(Server.visits.next(quarter_id))
    .map(it => "{it.house.details.number}{if it.worry == 0 { "" } else { " (worry {it.worry})" }}")
    .join(", ")
}

pub fn read_repairs(client: TestClient, row: Row) -> List<Text> {
  client.send(Server.repairs.list(row.quarter)).map(it => "{it.wall.name}: {it.due.worry()}")
}

pub fn spreadsheet(client: TestClient, quarter_id: Str) -> List<List<Text>> {
  csv.rows(client.get("/repair-lists/{quarter_id}").body, ',')
}
