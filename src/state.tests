// These tests break each rule on purpose. The mutations never do, so nothing else would notice if
// one were weakened.
import server/attachments { fake_file }
import ../share/findings { Findings, no_damage }
import ./helpers/town { day }
import ./rows { Author, Filed, Observation, Side }

const shared_wall = Wall { quarter_id: "q", house_id: "a", beyond: :house("b") }

fn report_by(author: Author, side: Side, year: Int = 2027) -> Report {
  Report {
    quarter_id: "q",
    face: shared_wall.face(year, side),
    author,
    observation: Observation { findings: no_damage },
    saved_at: Moment.epoch(),
  }
}

fn photo_by(owner: Str) -> Private<SavedFile> {
  Private(owner, SavedFile { file: fake_file(), name: "crack.png", media_type: "image/png" })
}

const old_choice = Choice { report_id: "old", among: [], mason_id: "mason" }
const old_repair = Repair { covers: [], done_at: Moment.epoch() }

// Awa has reported on both faces of one wall, and Sidi on its far face too.
fn sample_state() -> State {
  var db = State {}
  db.quarters.insert("q", Quarter { name: "Sankoré", replastering: day("2027-04-10") })
  db.houses.insert("a", House { quarter_id: "q", number: 1, household: "Cissé" })
  db.houses.insert("b", House { quarter_id: "q", number: 2, household: "Touré" })
  db.walls.insert("a~b", shared_wall)
  db.reports.insert("old", report_by(:member("awa"), :near, 2026))
  db.reports.insert("alone", report_by(:member("awa"), :near))
  db.reports.insert("first", report_by(:member("awa"), :far))
  db.reports.insert("second", report_by(:member("sidi"), :far))
  db.choices.insert(shared_wall.face(2026, :near).key(), old_choice)
  db.repairs.insert(("a~b", 2026), old_repair)
  db.photos.insert(("old", "1"), photo_by("awa"))
  db.photos.insert(("first", "1"), photo_by("awa"))
  db
}

// Returns the rule that this edit would break, or "". Only "mason" is a head mason.
fn broken_rule(user_id: Str, make_edit: fn(edit State)) -> Text {
  broken_rule_from(sample_state(), user_id, make_edit)
}

fn broken_rule_from(before: State, user_id: Str, make_edit: fn(edit State)) -> Text {
  broken_by_touching(before, user_id, ["a~b", "a"], make_edit)
}

// `ids` are the walls and houses that the change says that it has touched.
fn broken_by_touching(before: State, user_id: Str, ids: [Str], make_edit: fn(edit State)) -> Text {
  role: Role = if user_id == "mason" { :head_mason } else { :surveyor }
  var after = copy before, tx = saved_state.fake_tx(user_id, Moment.epoch(), role.rank)
  make_edit(edit after)
  for id in ids { after.touch(user_id, "q", id) }
  saved_state.run_rules(before, after, edit tx)
  if tx.broken_rule is some(rule) { "{rule.text()}" } else { "" }
}

test "only a head mason sets someone else's name" {
  expect broken_rule(each("mason", "awa"), db => db.names.put("awa", "Awa")) == ""
  expect broken_rule("sidi", db => db.names.put("awa", "Awa"))
    == "only a head mason sets someone else's name"
}

test "an unused invitation is from someone who is still a head mason" {
  (role, is_disabled) = (each(Role.all), each(true, false))
  var db = State {}, tx = saved_state.fake_tx("mason", Moment.epoch(), Role.head_mason.rank)
  [hama, oumar] = ["hama", "oumar"].map(name => {
    members.add_account(edit tx, "{name}@example.com", members.no_password(), database).id
  }) else panic("two were added")

  members.set_role(edit tx, hama, role.rank, members.allowed_by_app(), database)
  if is_disabled {
    members.disable(edit tx, hama, members.allowed_by_app(), database)
  }

  db.inviters.put(oumar, hama)
  saved_state.run_rules(db, db, edit tx)
  expect (tx.broken_rule is none) == (role is :head_mason and not is_disabled)
}

test "only a head mason keeps the lists" {
  rule = "only a head mason keeps the lists"
  expect broken_rule("awa", db => _ = db.quarters.update("q", it => { it.name = "Mine" })) == rule
  expect broken_rule("awa", db => _ = db.houses.update("a", it => { it.number = 9 })) == rule
  lane_wall = Wall { ..shared_wall, beyond: :lane(:west) }
  expect broken_rule("awa", db => db.walls.put("a~west", lane_wall)) == rule
  repair = Repair { covers: [], done_at: Moment.epoch() }
  expect broken_rule("awa", db => db.repairs.put(("a~b", 2027), repair)) == rule
}

test "a wall is listed once" {
  expect broken_rule("mason", db => db.walls.put("b~a", shared_wall)) == "a wall is listed once"
}

test "a row stays while others depend on it" {
  expect broken_rule("mason", db => db.quarters.remove("q")) == "a quarter that has houses stays"
  expect broken_rule("mason", db => db.houses.remove(each("a", "b")))
    == "a house that has walls stays"
  expect broken_rule("mason", db => {
    db.quarters.put("other", Quarter { name: "Konofia", replastering: day("2027-04-10") })
    _ = db.houses.update("b", it => { it.quarter_id = "other" })
  }) == "a house that has walls stays"
}

test "a house or a wall refers only to what's listed" {
  stray = House { quarter_id: "other", number: 3, household: "Maïga" }
  expect broken_rule("mason", db => db.houses.put("c", stray)) == "a house's quarter is listed"

  lane_wall = Wall { ..shared_wall, beyond: :lane(:west) }
  expect broken_rule("mason", db => db.walls.put(lane_wall.id(), lane_wall)) == ""
  for wall in [
    Wall { ..lane_wall, house_id: "c" },
    Wall { ..lane_wall, beyond: :house("c") },
    Wall { ..lane_wall, quarter_id: "other" },
  ] {
    expect broken_rule("mason", db => db.walls.put(wall.id(), wall))
      == "a wall's houses are in its quarter"
  }
}

test "only its author changes or withdraws a report" {
  (rule, other) = ("only its author changes or withdraws a report", each("sidi", "mason"))
  expect broken_rule("awa", db => db.reports.remove("alone")) == ""
  expect broken_rule(other, db => db.reports.remove("alone")) == rule
  expect broken_rule(other, db => db.reports.put("alone", report_by(:member(other), :near))) == rule
}

test "nobody files a report in another's name" {
  sidis = report_by(:member("sidi"), :near)
  expect broken_rule("sidi", db => db.reports.put("new", sidis)) == ""
  expect broken_rule(each("awa", "mason"), db => db.reports.put("new", sidis))
    == "nobody files a report in another's name"
  expect broken_rule(
    each("awa", "mason"),
    db => db.reports.put("new", report_by(:made_up("Sidi"), :near)),
  ) == "nobody files a report in another's name"
}

test "a duplicate isn't withdrawn, or moved to another face" {
  (rule, moved) = ("a duplicate isn't withdrawn or moved", report_by(:member("sidi"), :near))
  expect broken_rule("sidi", db => db.reports.remove("second")) == rule
  expect broken_rule("sidi", db => db.reports.put("second", moved)) == rule
}

test "a wall that has a report this year stays" {
  expect broken_rule("mason", db => db.walls.remove("a~b"))
    == "a wall that has a report this year stays"
}

test "only a head mason chooses between duplicates" {
  (key, choice) = (
    shared_wall.face(2027, :far).key(),
    Choice { report_id: "first", among: [], mason_id: "mason" },
  )
  expect broken_rule("mason", db => db.choices.put(key, choice)) == ""
  expect broken_rule("awa", db => db.choices.put(key, choice))
    == "only a head mason chooses between duplicates"
}

test "nobody says where someone else is going" {
  errand = Errand { surveyor_id: "awa", day: day("2027-03-01"), status: :going }
  expect broken_rule("awa", db => db.errands.put("a", errand)) == ""
  expect broken_rule("sidi", db => db.errands.put("a", errand))
    == "nobody says where someone else is going"
}

test "an earlier year's reports never change, and it isn't reopened" {
  rule = "an earlier year's reports never change"
  expect broken_rule("awa", db => db.reports.remove("old")) == rule
  expect broken_rule("sidi", db => db.reports.put("new", report_by(:member("sidi"), :near, 2026)))
    == rule
  last_year = Quarter { name: "Sankoré", replastering: day("2026-04-10") }
  expect broken_rule("mason", db => db.quarters.put("q", last_year))
    == "an earlier year isn't reopened"
}

test "an earlier year's choices and repairs are never added, edited or removed" {
  (near, far) = (shared_wall.face(2026, :near).key(), shared_wall.face(2026, :far).key())
  choices_rule = "an earlier year's choices never change"
  other_choice = Choice { ..old_choice, report_id: "other" }
  expect broken_rule("mason", db => db.choices.remove(near)) == choices_rule
  expect broken_rule("mason", db => db.choices.put(each(near, far), other_choice)) == choices_rule

  repairs_rule = "an earlier year's repairs never change"
  later = Repair { ..old_repair, done_at: Moment.epoch() + 24h }
  expect broken_rule("mason", db => db.repairs.remove(("a~b", 2026))) == repairs_rule
  expect broken_rule("mason", db => db.repairs.put(("a~b", each(2025, 2026)), later))
    == repairs_rule
}

test "a report can't reach an earlier year by naming another quarter" {
  rule = "a report is on a listed wall of its quarter"
  late = Report { ..report_by(:member("mason"), :far, 2026), quarter_id: "behind" }
  expect broken_rule("mason", db => {
    db.quarters.put("behind", Quarter { name: "Konofia", replastering: day("2026-04-10") })
    db.reports.put("new", late)
  }) == rule

  unlisted = Report {
    ..report_by(:member("awa"), :near),
    face: FaceId { wall_id: "a~west", year: 2027, side: :near },
  }

  expect broken_rule("awa", db => db.reports.put("new", unlisted)) == rule
}

test "photos change only on one's own report of this year" {
  rule = "photos change only on one's own report of this year"
  expect broken_rule("awa", db => db.photos.put(("first", "2"), photo_by("awa"))) == ""
  expect broken_rule("awa", db => db.photos.remove(("first", "1"))) == ""
  expect broken_rule("awa", db => db.photos.remove(("old", "1"))) == rule
  expect broken_rule("mason", db => db.photos.remove(("first", "1"))) == rule
  expect broken_rule(
    "awa",
    db => db.photos.put((each("old", "second", "gone"), "2"), photo_by("awa")),
  ) == rule
  expect broken_rule("awa", db => db.photos.put(("first", "2"), photo_by("sidi")))
    == "only its owner adds or removes a photo"
}

test "a correction is a new revision, even of a note" {
  noted = Report {
    ..report_by(:member("awa"), :near),
    observation: Observation { findings: no_damage, note: "Dark." },
  }

  expect broken_rule("awa", db => db.reports.put("alone", Report { ..noted, revision: 2 })) == ""
  expect broken_rule("awa", db => db.reports.put("alone", Report { ..noted, revision: each(0, 1) }))
    == "a correction or a move is a new revision"
}

test "a choice or a repair names only reports that are saved, as they now read" {
  saved = Sighting { report_id: "first", revision: 1, findings: no_damage }
  unsaved = each(
    Sighting { ..saved, report_id: "third" },
    Sighting { ..saved, revision: 2 },
    Sighting { ..saved, findings: Findings { ..no_damage, lean: :severe } },
  )

  key = shared_wall.face(2027, :far).key()
  choice = Choice {
    report_id: "first",
    among: [saved, Sighting { ..saved, report_id: "second" }],
    mason_id: "mason",
  }

  expect broken_rule("mason", db => db.choices.put(key, choice)) == ""
  for forged in [
    Choice { ..choice, among: [saved, unsaved] },
    Choice { ..choice, mason_id: "fanta" },
  ] {
    expect broken_rule("mason", db => db.choices.put(key, forged))
      == "a choice is its maker's own, among saved reports"
  }

  repair = Repair { covers: [saved], done_at: Moment.epoch() }
  expect broken_rule("mason", db => db.repairs.put(("a~b", 2027), repair)) == ""
  too_wide = Repair { ..repair, covers: [saved, unsaved] }
  expect broken_rule("mason", db => db.repairs.put(("a~b", 2027), too_wide))
    == "a repair covers only saved reports"
}

test "a repair may also cover what was kept on its own wall, as it read then" {
  kept = Sighting {
    report_id: "first",
    revision: 0,
    findings: Findings { ..no_damage, lean: :severe },
  }

  set_aside = Sighting { ..kept, report_id: "second" }
  rule = "a repair covers only saved reports"
  for (wall_id, covered, broken) in [
    ("a~b", kept, ""),
    ("a~b", set_aside, rule),
    ("a~c", kept, rule),
  ] {
    var before = sample_state()
    before.choices.put((wall_id, 2027, 1), Choice {
      report_id: "first",
      among: [kept, set_aside],
      mason_id: "mason",
    })

    repair = Repair { covers: [covered], done_at: Moment.epoch() }
    expect broken_rule_from(before, "mason", db => db.repairs.put(("a~b", 2027), repair)) == broken
  }
}

fn filed(version: Int) -> Receipt {
  :report(Filed { version, report_id: "alone", revision: 1, is_origin: true })
}

test "a receipt is its sender's, and stays" {
  rule = "a receipt is its sender's, and stays"
  expect broken_rule("awa", db => db.receipts.put(("awa", "1"), :discarded)) == ""
  expect broken_rule("mason", db => db.receipts.put(("awa", "1"), :discarded)) == rule

  var before = sample_state()
  before.receipts.insert(("awa", "1"), :discarded)
  expect broken_rule_from(before, "awa", db => db.receipts.remove(("awa", "1"))) == rule
  expect broken_rule_from(before, "awa", db => db.receipts.put(("awa", "1"), filed(1))) == rule

  before.receipts.put(("awa", "1"), filed(2))
  expect broken_rule_from(before, "awa", db => db.receipts.put(("awa", "1"), filed(1))) == rule
  expect broken_rule_from(before, "awa", db => db.receipts.put(("awa", "1"), filed(3))) == ""
}

test "a change is numbered for its maker's phone" {
  var before = sample_state()
  before.walls.insert("a~west", Wall { ..shared_wall, beyond: :lane(:west) })
  for user_id in ["awa", "mason"] {
    for id in ["a~b", "a~west", "a"] { before.touch(user_id, "q", id) }
  }

  var moved = Report { ..report_by(:member("awa"), :near), revision: 2 }
  moved.face.wall_id = "a~west"
  errand = Errand { surveyor_id: "awa", day: day("2027-03-01"), status: :going }
  rule = "a change is numbered for its maker's phone"
  for ids in [["a~b"], ["a~west"]] {
    expect broken_by_touching(before, "awa", ids, db => db.reports.put("alone", moved)) == rule
  }

  expect broken_by_touching(before, "awa", ["a~b", "a~west"], db => db.reports.put("alone", moved))
    == ""
  expect broken_by_touching(before, "awa", [], db => db.photos.remove(("first", "1"))) == rule
  expect broken_by_touching(before, "awa", [], db => db.errands.put("a", errand)) == rule
  expect broken_by_touching(before, "mason", [], db => db.repairs.put(("a~b", 2027), old_repair))
    == rule
  key = shared_wall.face(2027, :far).key()
  expect broken_by_touching(before, "mason", [], db => db.choices.put(key, old_choice)) == rule
}

test "a touch is its maker's, and stays" {
  var before = sample_state()
  before.touch("awa", "q", "b")
  rule = "a touch is its maker's, and stays"
  expect broken_rule_from(before, "mason", db => db.touch("awa", "q", "b")) == rule
  expect broken_rule_from(before, "awa", db => db.touches.remove(("awa", "b"))) == rule
}
