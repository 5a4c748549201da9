// Who may see and do what. Everyone on the team reads the same survey, so most of these functions
// only find a row or say why it's gone. What's for head masons alone takes `Staff`.
import calls
import time
import server/backend { Tx, User }
import server/backend_uploads { SavedFile }
import server/private_rows { Private }
import ./account
import ./faces { Face, Repair, Sighting }
import ./roles { Role }
import ./rows { Errand, FaceId, House, Quarter, Receipt, Report, Wall }
import ./state { State }

pub fn is_head_mason(user: User) -> Bool { roles.with_rank(user.role) is :head_mason }

pub fn quarter(db: State, id: Str) -> Quarter {
  db.quarters.get(id)
    else fail calls.not_found("That quarter isn't listed. It may have been removed.")
}

// Returns each quarter, after its id.
pub fn quarters(db: State) -> List<(Text, Quarter)> { db.quarters.all().to_list() }

pub fn house(db: State, id: Str) -> House {
  db.houses.get(id) else fail calls.not_found("That house isn't listed. It may have been removed.")
}

// Returns each house of a quarter, after its id.
pub fn houses(db: State, quarter_id: Str) -> List<(Text, House)> {
  _ = quarter(db, quarter_id)
  db.houses.all_with_key(it => it.quarter, quarter_id).to_list()
}

pub fn wall(db: State, id: Str) -> Wall {
  db.walls.get(id) else fail calls.not_found("That wall isn't listed. It may have been removed.")
}

// Returns each wall of a quarter, after its id.
pub fn walls(db: State, quarter_id: Str) -> List<(Text, Wall)> {
  claim every (id, wall) in result { db.walls.row(id) == wall and wall.quarter_id == quarter_id }
  claim result.all_distinct(((id, _)) => id)
  claim every id: Text {
    if db.walls.row(id) is some(wall) and wall.quarter_id == quarter_id { result.has((id, wall)) }
  }

  db.walls.all_with_key(it => it.quarter, quarter_id).to_list()
}

pub fn walls_of_house(db: State, house_id: Str) -> List<Wall> {
  db.walls.all_with_key(it => it.house, house_id).values()
}

// Returns each report on a face, after its id, in the order that they were filed.
pub fn reports(db: State, id: FaceId) -> List<(Text, Report)> {
  db.reports.all_with_key(it => it.face, id.key()).to_list()
}

pub fn face(db: State, id: FaceId) -> Face {
  // It has each report that's saved for this face and year, as it now reads, and nothing else.
  claim every it: Sighting { result.sightings.has(it) == is_saved_on(db, id, it) }
  claim result.sightings.all_distinct(it => it.report_id)
  claim result.choice == db.choices.row((id.wall_id, id.year, Int(id.side)))

  sightings = reports(db, id).map(((report_id, report)) => Sighting {
    report_id,
    revision: report.revision,
    findings: report.observation.findings,
  })

  Face { sightings, choice: db.choices.get(id.key()) }
}

pub spec fn is_saved_on(db: State, id: FaceId, sighting: Sighting) -> Bool {
  db.reports.row(sighting.report_id) is some(report)
    and report.face == id
    and report.revision == sighting.revision
    and report.observation.findings == sighting.findings
}

// Returns the earliest year in which anyone reported on that wall.
pub fn first_year(db: State, wall_id: Str) -> Int? {
  claim every id: Text {
    if db.reports.row(id) is some(report) and report.face.wall_id == wall_id {
      result is some(first) and first <= report.face.year
    }
  }

  db.reports.all_by(it => it.face).under(wall_id).limit(1).values().first()?.face.year
}

pub fn repair(db: State, wall_id: Str, year: Int) -> Repair? { db.repairs.get((wall_id, year)) }

// Returns a report that the caller may change.
pub fn own_report(db: State, tx: Tx, id: Str) -> Report {
  report = db.reports.get(id) else fail calls.not_found("That report has been withdrawn.")
  if not report.is_by(tx.user_id) {
    fail calls.forbidden(
      "That's someone else's report. If you saw something different, file your own."
    )
  }

  check_open(db, report.quarter_id, report.face.year)
  report
}

// On a shared phone, what one person stored mustn't go out under the next one's sign-in.
pub fn check_sender(tx: Tx, author_id: Str) {
  if author_id != tx.user_id { fail calls.refusal(:signed_out) }
}

// Returns what became of whatever the caller's phone stored under that id.
pub fn receipt(db: State, tx: Tx, id: Str) -> Receipt? { db.receipts.get((tx.user_id, id)) }

// Returns the ids of the walls and houses that this person has changed after that touch of theirs.
pub fn touched_since(db: State, user: User, quarter_id: Str, since: Int) -> List<Text> {
  db.touches
    .all_by(it => it.order)
    .under((user.id, quarter_id))
    .after((user.id, quarter_id, since))
    .keys()
    .map(((_, id)) => id)
}

pub fn check_open(db: State, quarter_id: Str, year: Int) {
  open_year = quarter(db, quarter_id).year()
  if year != open_year {
    fail calls.invalid(
      "The survey of {year} isn't open. This quarter is now surveyed for {open_year}."
    )
  }
}

pub spec fn may_see_photo(db: State, user: User, report_id: Str, id: Str) -> Bool {
  stored = db.photos.row((report_id, id)) else return false
  stored.owner == user.id or user.role >= Role.head_mason.rank
}

pub fn photo(db: State, user: User, report_id: Str, id: Str) -> SavedFile? {
  claim (result is not none) == may_see_photo(db, user, report_id, id)

  stored = try db.photos.get((report_id, id))
  copy try open_photo(user, stored)
}

// Returns the ids of those photos of a report that `user` may see.
pub fn photo_ids(db: State, user: User, report_id: Str) -> List<Text> {
  db.photos.all()
    .under(report_id)
    .keys()
    .map(((_, id)) => id)
    .filter(id => photo(db, user, report_id, id) is not none)
}

pub fn open_photo(user: User, stored: Private<SavedFile>) -> read SavedFile? {
  from stored

  claim (result is not none) == (stored.owner == user.id or user.role >= Role.head_mason.rank)

  if stored.owner != user.id and not is_head_mason(user) { return none }
  stored.read(private_rows.read_as(stored.owner))
}

// Mali keeps UTC all year, so that's the day in the town too.
pub fn errand(db: State, house_id: Str, now: Moment) -> Errand? {
  saved = try db.errands.get(house_id)
  if saved.day == time.date(now) { saved } else { none }
}

pub fn has_errand(db: State, tx: Tx, house_id: Str) -> Bool {
  db.errands.get(house_id)?.surveyor_id == tx.user_id
}

pub fn check_nobody_else_is_going(db: State, tx: Tx, house_id: Str) {
  _ = house(db, house_id)
  saved = errand(db, house_id, tx.now) else return
  if saved.status is :going and saved.surveyor_id != tx.user_id {
    fail calls.invalid("{account.name_of(db, saved.surveyor_id)} is already going there today.")
  }
}
