// The repair list, which has each damaged wall once, and the head mason's record of what's done.
import calls { Seen }
import csv
import error
import time
import server/backend { Request, Staff, Tx, User }
import server/http
import server/sheets
import ../share/findings { describe_with }
import ../share/verdicts { Verdict, needs_warning }
import ./access
import ./carry
import ./faces { Repair, Sighting }
import ./state { database, State }
import ./survey { ShownWall }

// What a head mason sees when they mark a wall as repaired, or take that back.
pub data Job { wall_id: Text, year: Int, damage: List<Sighting>, repaired_at: Moment? }

// `worry` includes carried damage, which the wall's own doesn't.
pub data ListedRepair { wall: ShownWall, job: Job, worry: Int, is_in_warning: Bool }

fn Job.new(db: State, wall_id: Str, year: Int) -> Job {
  (near, far) = carry.years(db, wall_id, year).faces(db, wall_id)
  repaired_at = faces.repaired_at(access.repair(db, wall_id, year), near, far)
  Job { wall_id, year, damage: faces.damage(near, far), repaired_at }
}

export query list(_user: User, db: State, quarter_id: Text) -> List<ListedRepair> {
  claim if succeeds and db.is_valid() { is_repair_list(result.map(it => it.wall), db, quarter_id) }
  claim if db.is_valid() and survey.is_whole(db, quarter_id) { succeeds }

  // The button and the badge on a wall's card are about that same wall.
  claim if succeeds and db.is_valid() {
    every it in result {
      it.job.wall_id == it.wall.id and it.job.repaired_at == it.wall.repaired_at
    }
  }

  claim if succeeds {
    every it in result {
      it.worry == worry_of(it.wall) and it.is_in_warning == is_dangerous(it.wall)
    }
  }

  in_quarter(db, quarter_id).map(wall => ListedRepair {
    wall,
    job: Job(db, wall.id, wall.near.id.year),
    worry: due_worry(wall),
    is_in_warning: is_dangerous(wall),
  })
}

// These three count a carried face with its old findings.
fn due_verdict(wall: ShownWall) -> Verdict { Verdict(wall.near.due(), wall.far.due()) }

fn due_worry(wall: ShownWall) -> Int {
  (wall.near.due()?.worry() else 0) + (wall.far.due()?.worry() else 0)
}

fn is_dangerous(wall: ShownWall) -> Bool {
  needs_warning(wall.near.due(), wall.far.due(), wall.repaired_at)
}

fn in_quarter(db: State, quarter_id: Str) -> List<ShownWall> {
  claim if succeeds and db.is_valid() { is_repair_list(result, db, quarter_id) }

  by_urgency(survey.in_quarter(db, quarter_id))
}

// Says that each saved wall of the quarter is listed once if a report of damage counts on it this
// year or is carried, and that nothing else is listed.
spec fn is_repair_list(listed: [ShownWall], db: State, quarter_id: Str) -> Bool {
  year = db.quarters.row(quarter_id)?.replastering.year else return false
  are_damaged = every shown in listed {
    shown.is_current_in(db, quarter_id) and is_damaged(db, shown.id, year)
  }

  are_all = every id: Text {
    if db.walls.row(id)?.quarter_id == quarter_id and is_damaged(db, id, year) {
      any shown in listed { shown.id == id }
    }
  }

  are_damaged and are_all and listed.all_distinct(wall => wall.id) and is_by_urgency(listed)
}

spec fn is_damaged(db: State, wall_id: Text, year: Int) -> Bool {
  carry.due_face(db, wall_id, year, :near).shows_damage()
    or carry.due_face(db, wall_id, year, :far).shows_damage()
}

// The harm to rule out is that a screen calls a wall repaired, and the mark can't be taken back,
// since that's only done on the repair list.
pub proof fn a_repaired_wall_is_listed(
  wall: ShownWall,
  listed: [ShownWall],
  db: State,
  quarter_id: Str,
) {
  require wall.is_current_in(db, quarter_id) and is_repair_list(listed, db, quarter_id)
  claim if wall.repaired_at is not none {
    any it in listed { it.id == wall.id }
  }
}

// Damage on both sides comes first, and then the most worrying.
spec fn is_by_urgency(walls: [ShownWall]) -> Bool {
  every i in 1..walls.size {
    (above, below) = (walls[i - 1], walls[i])
    if is_damaged_twice(above) == is_damaged_twice(below) {
      worry_of(above) >= worry_of(below)
    } else {
      is_damaged_twice(above)
    }
  }
}

spec fn is_damaged_twice(wall: ShownWall) -> Bool {
  wall.near.due()?.has_damage() == true and wall.far.due()?.has_damage() == true
}

spec fn worry_of(wall: ShownWall) -> Int {
  (wall.near.due()?.worry() else 0) + (wall.far.due()?.worry() else 0)
}

fn by_urgency(walls: [ShownWall]) -> List<ShownWall> {
  // No damaged wall is dropped or repeated, and no other is added.
  claim is_permutation(result, walls.filter(wall => due_verdict(wall).has_damage()))
  claim if walls.all_distinct(wall => wall.id) { result.all_distinct(wall => wall.id) }
  claim is_by_urgency(result)

  walls
    .filter(wall => due_verdict(wall).has_damage())
    .sorted_by(wall => (due_verdict(wall) is not :both_sides, -due_worry(wall)))
}

export mutation set_done(_: Staff, edit db: State, edit tx: Tx, seen: Seen<Job>, is_done: Bool) {
  // A repair covers just the damage that was on the head mason's screen.
  claim if succeeds {
    match db.repairs.row((seen.value.wall_id, seen.value.year)) {
      some(repair) => is_done and repair.covers == seen.value.damage and repair.done_at == tx.now
      none => not is_done
    }
  }

  Job { wall_id, year, .. } = seen.value
  access.check_open(db, access.wall(db, wall_id).quarter_id, year)
  job = Job(db, wall_id, year)
  seen.check_unchanged(job, message: "There's news about this wall. Read it, and then try again.")
  if job.damage.is_empty() {
    fail calls.invalid("No damage has been reported on this wall.")
  }

  if is_done {
    db.repairs.put((wall_id, year), Repair { covers: job.damage, done_at: tx.now, id: tx.new_id() })
  } else {
    db.repairs.remove((wall_id, year))
  }
}

pub fn download(_caller: http.SignedIn<Text>, request: Request, id: Str) -> http.Response {
  database.read(request, db => {
    walls = in_quarter(db, id) catch _ { fail error.not_found() }
    var sheet = csv.Writer.for_people(',', [:words, :words, :words, :words, :words])
    sheet.write_row([
      "One side", "Found there", "Other side", "Found there", "Verdict", "Worry", "Repaired",
      "Warning",
    ])
    for wall in walls { sheet.write_row(cells(wall)) }
    sheets.download("repairs.csv", sheet)
  })
}

fn cells(wall: ShownWall) -> List<Text> {
  [
    wall.near.label,
    describe_with(wall.near.findings, wall.near.carried),
    wall.far.label,
    describe_with(wall.far.findings, wall.far.carried),
    wall.verdict.title,
    "{due_worry(wall)}",
    if wall.repaired_at is some(moment) { "{time.date(moment)}" } else { "" },
    if is_dangerous(wall) { "Severe" } else { "" },
  ]
}
