// What the server now says.
import csv
import server/scenarios { TestClient }
import ../copies
import ../repairs
import ../sheets { ShownReport }
import ../survey { ShownWall }
import ./town { Row, Street }

// Returns the wall between the Cissé and Touré houses.
pub fn first_wall(client: TestClient, street: Street) -> ShownWall {
  copy client.send(Server.survey.walls(street.quarter))[0]
}

pub fn wall_of(client: TestClient, row: Row, number: Int) -> ShownWall {
  copy client.send(Server.sheets.of_wall(row.wall(number))).near.wall
}

pub fn reports_on(client: TestClient, wall_id: Str) -> List<ShownReport> {
  copy client.send(Server.sheets.of_wall(wall_id)).near.reports
}

// Returns how many photos each report on that wall's near face has.
pub fn photo_counts(client: TestClient, row: Row, wall: Int) -> List<Int> {
  reports_on(client, row.wall(wall)).map(it => Int(it.photo_ids.size))
}

// Returns each of the row's reports, as in "Awa on 1 A / 2 B from 2 B: 16".
pub fn read_reports(client: TestClient, row: Row) -> List<Text> {
  var found = List<Text>()
  for wall in client.send(Server.copies.of_quarter(row.quarter)).walls {
    for (shown, face) in [(wall.shown.near, wall.near), (wall.shown.far, wall.far)] {
      for it in face.reports {
        worry = it.observation.findings.worry()
        found.push("{it.author} on {wall.shown.name} from {shown.label}: {worry}")
      }
    }
  }

  found
}

pub fn read_repairs(client: TestClient, row: Row) -> List<Text> {
  client.send(Server.repairs.list(row.quarter)).map(it => "{it.wall.name}: {it.due.worry()}")
}

pub fn spreadsheet(client: TestClient, quarter_id: Str) -> List<List<Text>> {
  csv.rows(client.get("/repair-lists/{quarter_id}").body, ',')
}
