// The rules that every change has to follow, whichever mutation makes it. If one is broken, nothing
// is saved. Those that end in `proved require` are also proved never to be broken.
//
// `rules` only names them, table by table. What each one tests is below, in the same order.
part of state

pub State is saved_state.Stored {
  keeps_members = true
  keeps_jobs = true
  keeps_files = true
  staff_role = Role.head_mason.rank

  fn rules(before: State, after: State, edit tx: saved_state.Tx) {
    is_by_head_mason = tx.role >= Role.head_mason.rank
    change = Change { before, after, user_id: tx.user_id, is_by_head_mason }

    // The register
    lists_ok = tx.keeps_rule("only a head mason keeps the lists", change.may_change_lists())
    proved require lists_ok
    years_ok = tx.keeps_rule("an earlier year isn't reopened", change.years_go_forward())
    proved require years_ok
    walls_ok =
      tx.keeps_rule("a wall that has a report this year stays", change.reported_walls_stay())
    proved require walls_ok

    // Reports
    author_ok =
      tx.keeps_rule("only its author changes or withdraws a report", change.reports_are_own())
    proved require author_ok
    name_ok = tx.keeps_rule("nobody files a report in another's name", change.reports_are_signed())
    proved require name_ok
    duplicates_ok = tx.keeps_rule("a duplicate isn't withdrawn or moved", change.duplicates_stay())
    proved require duplicates_ok
    report_year_ok =
      tx.keeps_rule("an earlier year's reports never change", change.reports_are_open())
    proved require report_year_ok
    report_wall_ok =
      tx.keeps_rule("a report is on a listed wall of its quarter", change.reports_have_walls())
    proved require report_wall_ok
    revisions_ok =
      tx.keeps_rule("a correction or a move is a new revision", change.revisions_rise())
    proved require revisions_ok

    // Photos
    photos_ok =
      tx.keeps_rule("photos change only on one's own report of this year", change.photos_are_open())
    proved require photos_ok
    tx.guard_rule("only its owner adds or removes a photo", change.photos_are_own())

    // Choices
    chooser_ok = tx.keeps_rule("only a head mason chooses between duplicates", change.may_choose())
    proved require chooser_ok
    choice_year_ok =
      tx.keeps_rule("an earlier year's choices never change", change.choices_are_open())
    proved require choice_year_ok
    choices_ok = tx.keeps_rule(
      "a choice is its maker's own, among saved reports",
      change.choices_are_informed(),
    )
    proved require choices_ok

    // Repairs
    repair_year_ok =
      tx.keeps_rule("an earlier year's repairs never change", change.repairs_are_open())
    proved require repair_year_ok
    repairs_ok = tx.keeps_rule("a repair covers only saved reports", change.repairs_are_informed())
    proved require repairs_ok

    // Errands
    tx.guard_rule("nobody says where someone else is going", change.errands_are_own())

    // The team
    tx.guard_rule("only a head mason sets someone else's name", change.names_are_own())
    tx.guard_rule(
      "an unused invitation is from someone who is still a head mason",
      invitations_are_backed(after, tx.members),
    )

    // Receipts and touches
    receipts_ok = tx.keeps_rule("a receipt is its sender's, and stays", change.receipts_stay())
    proved require receipts_ok
    tx.guard_rule("a touch is its maker's, and stays", change.touches_stay())
    tx.guard_rule("a change is numbered for its maker's phone", change.changes_are_numbered())
  }

  // These hold for all the rows, so a new release also tests them on the rows that it starts with.
  fn invariants(before: State, after: State, edit checks: saved_state.Checks) {
    once_ok = checks.keeps_rule("a wall is listed once", walls_have_own_ids(before, after))
    proved require once_ok
    checks.guard_rule("a quarter that has houses stays", used_quarters_stay(before, after))
    checks.guard_rule("a house that has walls stays", used_houses_stay(before, after))
    checks.guard_rule("a house's quarter is listed", houses_have_quarters(before, after))
    checks.guard_rule("a wall's houses are in its quarter", walls_have_houses(before, after))

    // A start has an empty `before`, and its proof needs to see each saved wall tested.
    are_tested = before.walls.size() > 0 or after.has_valid_walls()
    checks.guard_rule("each wall is under its own id at a start", are_tested)
    prove if are_tested and before.walls.size() == 0 { after.is_valid() }
    proved require if before.is_valid() and checks.have_passed() { after.is_valid() }
  }
}

// One change to the store, and who made it.
data Change { before: read State, after: read State, user_id: Text, is_by_head_mason: Bool }

fn State.is_open(self, quarter_id: Str, year: Int) -> Bool {
  @quarters.get(quarter_id) is some(quarter) and quarter.year() == year
}

fn State.is_open_for_wall(self, wall_id: Str, year: Int) -> Bool {
  @walls.get(wall_id) is some(wall) and @is_open(wall.quarter_id, year)
}

// ## The register

fn Change.may_change_lists(self) -> Bool {
  if @is_by_head_mason { return true }
  @after.quarters.all_changes(@before.quarters, (_, _, _) => false)
    and @after.houses.all_changes(@before.houses, (_, _, _) => false)
    and @after.walls.all_changes(@before.walls, (_, _, _) => false)
    and @after.repairs.all_changes(@before.repairs, (_, _, _) => false)
}

fn Change.years_go_forward(self) -> Bool {
  @after.quarters.all_changes(@before.quarters, (_, old_quarter, new_quarter) => {
    (some(was), some(now)) = (old_quarter, new_quarter) else return true
    was.year() <= now.year()
  })
}

fn Change.reported_walls_stay(self) -> Bool {
  @after.walls.all_old_rows(@before.walls, it => not @before.is_reported_this_year(it))
}

// ## Reports

fn Change.reports_are_own(self) -> Bool {
  @after.reports.all_old_rows(@before.reports, it => it.author == :member(@user_id))
}

fn Change.reports_are_signed(self) -> Bool {
  may_load_sample = @is_by_head_mason and @before.quarters.size() == 0
  @after.reports.all_new_values(
    @before.reports,
    report => report.author,
    author => author == :member(@user_id) or (author is :made_up(_) and may_load_sample),
  )
}

// To take one of two reports off a face would be to choose the other.
fn Change.duplicates_stay(self) -> Bool {
  @after.reports.all_changes(@before.reports, (_, old_report, new_report) => {
    face = old_report?.face else return true
    new_report?.face == face or @before.report_count(face) <= 1
  })
}

fn Change.reports_are_open(self) -> Bool {
  @after.reports.all_old_rows(@before.reports, it => @after.is_open(it.quarter_id, it.face.year))
    and @after.reports.all_new_values(
      @before.reports,
      report => (report.quarter_id, report.face.year),
      ((id, year)) => @after.is_open(id, year),
    )
}

// Otherwise a report could name a quarter in which its year is still open.
fn Change.reports_have_walls(self) -> Bool {
  @after.reports.all_new_values(
    @before.reports,
    report => (report.face.wall_id, report.quarter_id),
    ((wall_id, quarter_id)) => @after.walls.get(wall_id)?.quarter_id == quarter_id,
  )
}

// Otherwise a report that's changed and then put back would revive a choice or a repair.
fn Change.revisions_rise(self) -> Bool {
  @after.reports.all_changes(@before.reports, (_, old_report, new_report) => {
    (some(was), some(now)) = (old_report, new_report) else return true
    now.revision > was.revision
  })
}

// ## Photos

fn Change.photos_are_open(self) -> Bool {
  @after.photos.all_changes(@before.photos, ((report_id, _), _, _) => {
    report = @before.reports.get(report_id) else return false
    report.author == :member(@user_id) and @after.is_open(report.quarter_id, report.face.year)
  })
}

fn Change.photos_are_own(self) -> Bool {
  @after.photos.all_old_rows(@before.photos, it => it.owner == @user_id)
    and @after.photos.all_new_values(@before.photos, it => it.owner, id => id == @user_id)
}

// ## Choices

fn Change.may_choose(self) -> Bool {
  @is_by_head_mason or @after.choices.all_changes(@before.choices, (_, _, _) => false)
}

fn Change.choices_are_open(self) -> Bool {
  @after.choices.all_changes(
    @before.choices,
    ((wall_id, year, _), _, _) => @after.is_open_for_wall(wall_id, year),
  )
}

fn Change.choices_are_informed(self) -> Bool {
  @after.choices.all_changes(@before.choices, (_, _, saved) => {
    choice = saved else return true
    choice.mason_id == @user_id and choice.among.all(it => @after.has_report(it))
  })
}

// Whether that report is saved, and now reads just so.
fn State.has_report(self, sighting: Sighting) -> Bool {
  @reports.get(sighting.report_id) is some(report)
    and report.revision == sighting.revision
    and report.observation.findings == sighting.findings
}

// ## Repairs

fn Change.repairs_are_open(self) -> Bool {
  @after.repairs.all_changes(
    @before.repairs,
    ((wall_id, year), _, _) => @after.is_open_for_wall(wall_id, year),
  )
}

fn Change.repairs_are_informed(self) -> Bool {
  @after.repairs.all_changes(@before.repairs, ((wall_id, _), _, saved) => {
    repair = saved else return true
    repair.covers.all(it => @after.has_report(it) or @after.has_kept(wall_id, it))
  })
}

// Whether a saved choice on that wall kept that report, when it read just so.
fn State.has_kept(self, wall_id: Text, sighting: Sighting) -> Bool {
  claim result == any key: FaceKey {
    key.0 == wall_id
      and @choices.row(key) is some(choice)
      and choice.report_id == sighting.report_id
      and choice.among.has(sighting)
  }

  @choices.all().under(wall_id).values().any(choice => choice.kept().has(sighting))
}

// ## Errands

fn Change.errands_are_own(self) -> Bool {
  @after.errands.all_new_values(@before.errands, it => it.surveyor_id, id => id == @user_id)
}

// ## The team

fn Change.names_are_own(self) -> Bool {
  @is_by_head_mason or @after.names.all_changes(@before.names, (id, _, _) => id == @user_id)
}

// The rules aren't told which accounts have changed, so this looks at the whole team.
fn invitations_are_backed(db: State, team: members.Members) -> Bool {
  db.inviters.all().to_list().all(((id, inviter_id)) => {
    if team.get(id)?.invited != true { return true }
    team.get(inviter_id) is some(it) and it.role >= Role.head_mason.rank and not it.disabled
  })
}

// ## Receipts and touches

// Without its receipt, a late copy would be taken for news.
fn Change.receipts_stay(self) -> Bool {
  @after.receipts.all_changes(@before.receipts, ((sender_id, _), was, now) => {
    sender_id == @user_id and moves_on(was, now)
  })
}

// A receipt can only give way to one for a later version, or to a discard.
fn moves_on(was: Receipt?, now: Receipt?) -> Bool {
  match (was, now) {
    (none, _) | (_, some(:discarded)) => true
    (some(:report(earlier)), some(:report(later))) => earlier.version < later.version
    else => false
  }
}

fn Change.touches_stay(self) -> Bool {
  @after.touches.all_changes(@before.touches, ((id, _), _, now) => {
    id == @user_id and now is not none
  })
}

// A change that isn't numbered wouldn't reach its maker's copy, and would seem undone when the
// signal went.
fn Change.changes_are_numbered(self) -> Bool {
  for_reports = @after.reports.all_changes(@before.reports, (_, was, now) => {
    [was, now].all(saved => {
      report = saved else return true
      report.author is :made_up(_) or @is_touched(report.face.wall_id)
    })
  })

  for_photos = @after.photos.all_changes(@before.photos, ((report_id, _), _, _) => {
    report = @before.reports.get(report_id) else return false
    @is_touched(report.face.wall_id)
  })

  for_choices =
    @after.choices.all_changes(@before.choices, ((wall_id, _, _), _, _) => @is_touched(wall_id))

  for_repairs =
    @after.repairs.all_changes(@before.repairs, ((wall_id, _), _, _) => @is_touched(wall_id))

  for_errands = @after.errands.all_changes(@before.errands, (house_id, _, _) => {
    not @after.houses.has(house_id) or @is_touched(house_id)
  })

  for_reports and for_photos and for_choices and for_repairs and for_errands
}

fn Change.is_touched(self, id: Text) -> Bool {
  touch = @after.touches.get((@user_id, id)) else return false
  quarter_id = @after.walls.get(id)?.quarter_id else @after.houses.get(id)?.quarter_id
  quarter_id == touch.quarter_id and touch.number > @before.last_touch(@user_id, touch.quarter_id)
}

// ## Invariants

// A wall's id is made from its two sides, so this keeps it from being listed twice.
fn walls_have_own_ids(before: State, after: State) -> Bool {
  after.walls.all_changes(before.walls, (id, _, saved) => {
    wall = saved else return true
    id == wall.id()
  })
}

fn used_quarters_stay(before: State, after: State) -> Bool {
  after.quarters.all_changes(before.quarters, (id, _, quarter) => {
    quarter is not none or after.houses.count_by(it => it.quarter, id) == 0
  })
}

fn used_houses_stay(before: State, after: State) -> Bool {
  after.houses.all_changes(before.houses, (id, old_house, new_house) => {
    was = old_house else return true
    new_house?.quarter_id == was.quarter_id or after.walls.count_by(it => it.house, id) == 0
  })
}

fn houses_have_quarters(before: State, after: State) -> Bool {
  after.houses.all_new_values(before.houses, it => it.quarter_id, id => after.quarters.has(id))
}

fn walls_have_houses(before: State, after: State) -> Bool {
  after.walls.all_changes(before.walls, (_, _, saved) => {
    after.has_houses_of(saved else return true)
  })
}

pub fn State.has_houses_of(self, wall: Wall) -> Bool {
  if wall.beyond is :house(id) and @houses.get(id)?.quarter_id != wall.quarter_id { return false }
  @houses.get(wall.house_id)?.quarter_id == wall.quarter_id
}

// What the proofs about a whole quarter rest on. It's true of every State that the server holds.
pub spec fn State.is_valid(self) -> Bool {
  every id: Text {
    if @walls.row(id) is some(wall) { wall.has_id(id) }
  }
}

pub proof fn new_state_is_valid() { claim State {}.is_valid() }

fn State.has_valid_walls(self) -> Bool {
  claim if result { @is_valid() }

  saved = @walls.all().to_list()
  for done, (id, wall) in saved {
    invariant every (earlier_id, earlier) in saved[..done] { earlier.has_id(earlier_id) }

    if id != wall.id() { return false }
  }

  true
}
