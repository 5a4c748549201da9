// The repair list, which has each damaged wall once, and the head mason's record of what's done.
import calls { Seen }
import csv
import error
import time
import server/backend { Request, Staff, Tx, User }
import server/http
import server/sheets
import ../share/findings { describe }
import ./access
import ./faces { Repair, Sighting }
import ./state { database, State }
import ./survey { ShownWall }

// What a head mason sees when they mark a wall as repaired, or take that back.
pub data Job { wall_id: Text, year: Int, damage: List<Sighting>, repaired_at: Moment? }

pub data ListedRepair { wall: ShownWall, job: Job }

fn Job.new(db: State, wall_id: Str, year: Int) -> Job {
  wall = access.wall(db, wall_id)
  (near, far) = (access.face(db, wall.face(year, :near)), access.face(db, wall.face(year, :far)))
  repaired_at = faces.repaired_at(access.repair(db, wall_id, year), near, far)
  Job { wall_id, year, damage: faces.damage(near, far), repaired_at }
}

export query list(_user: User, db: State, quarter_id: Text) -> List<ListedRepair> {
  by_urgency(survey.in_quarter(db, quarter_id))
    .map(wall => ListedRepair { wall, job: Job(db, wall.id, wall.near.id.year) })
}

fn by_urgency(walls: [ShownWall]) -> List<ShownWall> {
  // No damaged wall is dropped or repeated, and no other is added.
  claim is_permutation(result, walls.filter(wall => wall.verdict.has_damage()))
  claim every i in 1..result.size {
    if result[i].verdict is :both_sides { result[i - 1].verdict is :both_sides }
  }

  claim every i in 1..result.size {
    result[i - 1].worry >= result[i].worry
      or (result[i - 1].verdict is :both_sides and result[i].verdict is not :both_sides)
  }

  walls
    .filter(wall => wall.verdict.has_damage())
    .sorted_by(wall => (wall.verdict is not :both_sides, -wall.worry))
}

export mutation set_done(_: Staff, edit db: State, edit tx: Tx, seen: Seen<Job>, is_done: Bool) {
  // A repair covers just the damage that was on the head mason's screen.
  claim if succeeds {
    match db.repairs.row((seen.value.wall_id, seen.value.year)) {
      some(repair) => is_done and repair.covers == seen.value.damage
      none => not is_done
    }
  }

  Job { wall_id, year, .. } = seen.value
  access.check_open(db, access.wall(db, wall_id).quarter_id, year)
  job = Job(db, wall_id, year)
  seen.check_unchanged(job, message: "There's news about this wall. Read it, and then try again.")
  if job.damage.is_empty() {
    fail calls.invalid("No damage has been reported on this wall.")
  }

  if is_done {
    db.repairs.put((wall_id, year), Repair { covers: job.damage, done_at: tx.now })
  } else {
    db.repairs.remove((wall_id, year))
  }
}

pub fn download(_caller: http.SignedIn<Text>, request: Request, id: Str) -> http.Response {
  database.read(request, db => {
    walls = survey.in_quarter(db, id) catch _ { fail error.not_found() }
    var sheet = csv.Writer.for_people(',', [:words, :words, :words, :words, :words])
    sheet.write_row([
      "One side", "Found there", "Other side", "Found there", "Verdict", "Worry", "Repaired",
    ])
    for wall in by_urgency(walls) { sheet.write_row(cells(wall)) }
    sheets.download("repairs.csv", sheet)
  })
}

fn cells(wall: ShownWall) -> List<Text> {
  [
    wall.near.label,
    describe(wall.near.findings),
    wall.far.label,
    describe(wall.far.findings),
    wall.verdict.title,
    "{wall.worry}",
    if wall.repaired_at is some(moment) { "{time.date(moment)}" } else { "" },
  ]
}
