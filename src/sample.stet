// A made-up quarter that's partway through its survey, for trying the app.
import calls
import time
import server/backend { Staff, Tx }
import ./access
import ./rows { Beyond, House, Observation, Quarter, Report, Side, Wall }
import ./sample_data { SampleReport, sample_houses, sample_reports }
import ./state { State }
import ./walls

export mutation load(_: Staff, edit db: State, edit tx: Tx) -> Text {
  if db.quarters.size() > 0 {
    fail calls.invalid("The sample can be loaded only while there are no quarters.")
  }

  quarter_id = tx.new_id()
  db.quarters.insert(quarter_id, Quarter {
    name: "Sankoré (sample)",
    replastering: time.date(tx.now + 24h * 24),
  })

  house_ids = add_houses(edit db, edit tx, quarter_id)
  for pair in walls.find_unlisted(db, quarter_id) {
    invariant walls.only_adds_walls(old db, db)

    _ = walls.list_wall(edit db, pair.house_id, :house(pair.neighbor_id))
  }

  for report in sample_reports() {
    invariant every id: Text {
      if (old db).reports.has(id) { db.reports.row(id) == (old db).reports.row(id) }
    }

    add_report(edit db, edit tx, quarter_id, house_ids, report)
  }

  quarter_id
}

// Returns their ids, in the order of their numbers.
fn add_houses(edit db: State, edit tx: Tx, quarter_id: Str) -> List<Text> {
  var ids = List<Text>()
  for i, house in sample_houses() {
    invariant walls.only_adds_walls(old db, db)

    id = tx.new_id()
    db.houses.insert(id, House {
      quarter_id,
      number: i + 1,
      household: house.household,
      landmark: house.landmark,
      plot: house.plot,
    })

    _ = walls.list_wall(edit db, id, :lane(house.front))
    ids.push(id)
  }

  ids
}

fn add_report(
  edit db: State,
  edit tx: Tx,
  quarter_id: Str,
  house_ids: [Text],
  report: SampleReport,
) {
  house_id = house_ids[report.house - 1]
  beyond: Beyond = match report.facing {
    :neighbor(number) => :house(house_ids[number - 1])
    :front_inside | :front_outside => :lane(sample_houses()[report.house - 1].front)
  }

  wall = Wall.between(quarter_id, house_id, beyond) else panic("no house is its own neighbor")
  if db.walls.get(wall.id()) != wall { panic("the sample only reports on walls that it lists") }
  side: Side = if wall.house_id == house_id and report.facing is not :front_outside {
    :near
  } else {
    :far
  }

  db.reports.insert(tx.new_id(), Report {
    quarter_id,
    face: wall.face(access.quarter(db, quarter_id).year(), side),
    author: :made_up(report.surveyor),
    observation: Observation { findings: report.findings, note: report.note },
    saved_at: tx.now,
  })
}
