// The repair list, which has each damaged wall once, and the head mason's record of what's done.
import calls { Seen }
import csv
import error
import time
import server/backend { Request, Staff, Tx, User }
import server/http
import server/sheets
import ../share/due { Due }
import ../share/findings { Findings }
import ../share/verdicts { needs_warning }
import ./access
import ./carry
import ./faces { Face, Repair, Sighting }
import ./state { database, State }
import ./survey { ShownWall }

// What a head mason sees when they mark a wall as repaired, or take that back.
pub data Job { wall_id: Text, year: Int, damage: List<Sighting>, repaired_at: Moment? }

pub data ListedRepair { wall: ShownWall, due: Due, job: Job, is_in_warning: Bool }

fn Job.new(db: State, wall_id: Str, year: Int) -> Job {
  (near, far) = carry.due_faces(db, wall_id, year)
  repaired_at = faces.repaired_at(access.repair(db, wall_id, year), near, far)
  Job { wall_id, year, damage: faces.damage(near, far), repaired_at }
}

fn ListedRepair.new(db: State, wall: ShownWall) -> ListedRepair {
  due = carry.due(db, wall.id, wall.near.id.year)
  ListedRepair {
    job: Job(db, wall.id, wall.near.id.year),
    is_in_warning: needs_warning(due.near.findings, due.far.findings, wall.repaired_at),
    wall,
    due,
  }
}

export query list(_user: User, db: State, quarter_id: Text) -> List<ListedRepair> {
  claim if succeeds and db.is_valid() { is_repair_list(result, db, quarter_id) }
  claim if db.is_valid() and survey.is_whole(db, quarter_id) { succeeds }

  in_quarter(db, quarter_id)
}

fn in_quarter(db: State, quarter_id: Str) -> List<ListedRepair> {
  claim if succeeds and db.is_valid() { is_repair_list(result, db, quarter_id) }
  claim if db.is_valid() and survey.is_whole(db, quarter_id) { succeeds }

  by_urgency(survey.in_quarter(db, quarter_id).map(wall => ListedRepair(db, wall)))
}

// Says that its findings, its button and its warning are all about its own wall, in that year.
spec fn ListedRepair.is_true_to(self, db: State, year: Int) -> Bool {
  carry.is_due(@due, db, @wall.id, year)
    and @job.wall_id == @wall.id
    and @job.repaired_at == @wall.repaired_at
    and @is_in_warning == needs_warning(@due.near.findings, @due.far.findings, @wall.repaired_at)
}

// Says that each saved wall of the quarter is listed once if a report of damage counts on it this
// year or is carried, and that nothing else is listed.
spec fn is_repair_list(listed: [ListedRepair], db: State, quarter_id: Str) -> Bool {
  year = db.quarters.row(quarter_id)?.replastering.year else return false
  are_damaged = every it in listed {
    it.wall.is_current_in(db, quarter_id)
      and it.is_true_to(db, year)
      and is_damaged(db, it.wall.id, year)
  }

  are_all = every id: Text {
    if db.walls.row(id)?.quarter_id == quarter_id and is_damaged(db, id, year) {
      any it in listed { it.wall.id == id }
    }
  }

  are_damaged and are_all and listed.all_distinct(it => it.wall.id) and is_by_urgency(listed)
}

spec fn is_damaged(db: State, wall_id: Text, year: Int) -> Bool {
  carry.due_face(db, wall_id, year, :near).shows_damage()
    or carry.due_face(db, wall_id, year, :far).shows_damage()
}

// The harm to rule out is that a screen calls a wall repaired, and the mark can't be taken back,
// since that's only done on the repair list.
pub proof fn a_repaired_wall_is_listed(
  wall: ShownWall,
  listed: [ListedRepair],
  db: State,
  quarter_id: Str,
) {
  require wall.is_current_in(db, quarter_id) and is_repair_list(listed, db, quarter_id)
  claim if wall.repaired_at is not none {
    any it in listed { it.wall.id == wall.id }
  }
}

// The harm to rule out is that closing a year takes a waiting wall off the list, or out of the
// warning.
pub proof fn a_waiting_wall_outlasts_its_year(
  before: State,
  after: State,
  quarter_id: Str,
  waiting: ListedRepair,
  old_list: [ListedRepair],
  new_list: [ListedRepair],
) {
  require is_repair_list(old_list, before, quarter_id)
    and is_repair_list(new_list, after, quarter_id)
  require old_list.has(waiting) and waiting.wall.repaired_at is none
  require after.quarters.row(quarter_id) is some(opened)
    and opened.year() > waiting.wall.near.id.year
  require identical(after, State { ..before, quarters: after.quarters })
  require carry.has_nothing_after(before, waiting.wall.id, waiting.wall.near.id.year)
  require carry.can_read(before, waiting.wall.id) and carry.can_read(after, waiting.wall.id)
  claim any it in new_list {
    it.wall.id == waiting.wall.id
      and it.wall.repaired_at is none
      and (it.is_in_warning or not waiting.is_in_warning)
  }

  (id, closed) = (waiting.wall.id, waiting.wall.near.id.year)
  if after.quarters.row(quarter_id)?.replastering.year is some(year) {
    prove carry.is_waiting_in(before, id, closed)
    carry.damage_is_carried(before, id, closed, year)
    carry.quarters_change_nothing(before, after, id, year)
    prove carry.due_face(after, id, year, :near) == carry.due_face(before, id, year, :near)
    prove carry.due_face(after, id, year, :far) == carry.due_face(before, id, year, :far)
    prove is_damaged(after, id, year)
    prove any it in new_list { it.wall.id == id }
    prove after.repairs.row((id, year)) is none
    if new_list.first_where(it => it.wall.id == id) is some(now) {
      prove now.wall.repaired_at is none
      prove now.is_true_to(after, year) and waiting.is_true_to(before, closed)
      stays_severe(
        carry.due_face(before, id, closed, :near),
        carry.due_face(after, id, year, :near),
        waiting.due.near.findings,
        now.due.near.findings,
      )
      stays_severe(
        carry.due_face(before, id, closed, :far),
        carry.due_face(after, id, year, :far),
        waiting.due.far.findings,
        now.due.far.findings,
      )
    }
  }
}

proof fn stays_severe(old_face: Face, new_face: Face, was: Findings?, now: Findings?) {
  require old_face.is_shown_as(was) and new_face.is_shown_as(now)
  require new_face == old_face or not old_face.shows_damage()
  claim if was is some(found) and found.worry() >= 16 { now is some(left) and left.worry() >= 16 }
}

// Damage on both sides comes first, and then the most worrying.
spec fn is_by_urgency(listed: [ListedRepair]) -> Bool {
  every i in 1..listed.size {
    (above, below) = (listed[i - 1].due, listed[i].due)
    if is_damaged_twice(above) == is_damaged_twice(below) {
      worry_of(above) >= worry_of(below)
    } else {
      is_damaged_twice(above)
    }
  }
}

spec fn is_damaged_twice(due: Due) -> Bool {
  due.near.findings?.has_damage() == true and due.far.findings?.has_damage() == true
}

spec fn worry_of(due: Due) -> Int {
  (due.near.findings?.worry() else 0) + (due.far.findings?.worry() else 0)
}

fn by_urgency(walls: [ListedRepair]) -> List<ListedRepair> {
  // No damaged wall is dropped or repeated, and no other is added.
  claim is_permutation(result, walls.filter(it => it.due.verdict().has_damage()))
  claim if walls.all_distinct(it => it.wall.id) { result.all_distinct(it => it.wall.id) }
  claim is_by_urgency(result)

  walls
    .filter(it => it.due.verdict().has_damage())
    .sorted_by(it => (it.due.verdict() is not :both_sides, -it.due.worry()))
}

export mutation set_done(_: Staff, edit db: State, edit tx: Tx, seen: Seen<Job>, is_done: Bool) {
  // A repair covers just the damage that was on the head mason's screen.
  claim if succeeds {
    match db.repairs.row((seen.value.wall_id, seen.value.year)) {
      some(repair) => is_done and repair.covers == seen.value.damage and repair.done_at == tx.now
      none => not is_done
    }
  }

  Job { wall_id, year, .. } = seen.value
  quarter_id = access.wall(db, wall_id).quarter_id
  access.check_open(db, quarter_id, year)
  job = Job(db, wall_id, year)
  seen.check_unchanged(job, message: "There's news about this wall. Read it, and then try again.")
  if job.damage.is_empty() {
    fail calls.invalid("No damage has been reported on this wall.")
  }

  if is_done {
    db.repairs.put((wall_id, year), Repair { covers: job.damage, done_at: tx.now, id: tx.new_id() })
  } else {
    db.repairs.remove((wall_id, year))
  }

  db.touch(tx.user_id, quarter_id, wall_id)
}

pub fn download(_caller: http.SignedIn<Text>, request: Request, id: Str) -> http.Response {
  database.read(request, db => {
    listed = in_quarter(db, id) catch _ { fail error.not_found() }
    var sheet = csv.Writer.for_people(',', [:words, :words, :words, :words, :words])
    sheet.write_row([
      "One side", "Found there", "Other side", "Found there", "Verdict", "Worry", "Repaired",
      "Warning",
    ])
    for repair in listed { sheet.write_row(cells(repair)) }
    sheets.download("repairs.csv", sheet)
  })
}

fn cells(repair: ListedRepair) -> List<Text> {
  ListedRepair { wall, due, is_in_warning, .. } = repair
  [
    wall.near.label,
    due.near.describe(),
    wall.far.label,
    due.far.describe(),
    wall.verdict.title,
    "{due.worry()}",
    if wall.repaired_at is some(moment) { "{time.date(moment)}" } else { "" },
    if is_in_warning { "Severe" } else { "" },
  ]
}
