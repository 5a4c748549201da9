// The rules that every change has to follow, whichever mutation makes it. If one is broken, nothing
// is saved. Those that end in `proved require` are also proved never to be broken.
part of state

pub State is saved_state.Stored {
  keeps_members = true
  keeps_jobs = true
  keeps_files = true
  staff_role = Role.head_mason.rank

  fn rules(before: State, after: State, edit tx: saved_state.Tx) {
    is_head_mason = tx.role >= Role.head_mason.rank

    only_own = after.reports.all_old_rows(before.reports, it => it.author == :member(tx.user_id))
    kept_own = tx.keeps_rule("only its author changes or withdraws a report", only_own)
    proved require kept_own

    are_signed = reports_are_signed(before, after, tx.user_id, is_head_mason)
    kept_name = tx.keeps_rule("nobody files a report in another's name", are_signed)
    proved require kept_name

    may_choose = is_head_mason or after.choices.all_changes(before.choices, (_, _, _) => false)
    kept_choices = tx.keeps_rule("only a head mason chooses between duplicates", may_choose)
    proved require kept_choices

    // To withdraw one of two reports would be to choose the other.
    duplicates_stay = after.reports.all_changes(before.reports, (_, old_report, new_report) => {
      face = old_report?.face else return true
      new_report?.face == face or before.report_count(face) <= 1
    })

    kept_duplicates = tx.keeps_rule("a duplicate isn't withdrawn", duplicates_stay)
    proved require kept_duplicates

    may_list = is_head_mason or lists_are_unchanged(before, after)
    kept_lists = tx.keeps_rule("only a head mason keeps the lists", may_list)
    proved require kept_lists

    only_this_year = reports_are_in_open_years(before, after)
    kept_history = tx.keeps_rule("an earlier year's reports never change", only_this_year)
    proved require kept_history

    // Otherwise a report could name a quarter in which its year is still open.
    on_own_wall = after.reports.all_new_values(
      before.reports,
      report => (report.face.wall_id, report.quarter_id),
      ((wall_id, quarter_id)) => after.walls.get(wall_id)?.quarter_id == quarter_id,
    )

    kept_on_wall = tx.keeps_rule("a report is on a listed wall of its quarter", on_own_wall)
    proved require kept_on_wall

    choices_are_open = after.choices.all_changes(
      before.choices,
      ((wall_id, year, _), _, _) => after.is_open_for_wall(wall_id, year),
    )
    kept_old_choices = tx.keeps_rule("an earlier year's choices never change", choices_are_open)
    proved require kept_old_choices

    repairs_are_open = after.repairs.all_changes(
      before.repairs,
      ((wall_id, year), _, _) => after.is_open_for_wall(wall_id, year),
    )
    kept_old_repairs = tx.keeps_rule("an earlier year's repairs never change", repairs_are_open)
    proved require kept_old_repairs

    photos_are_open = after.photos.all_changes(before.photos, ((report_id, _), _, _) => {
      report = before.reports.get(report_id) else return false
      report.author == :member(tx.user_id) and after.is_open(report.quarter_id, report.face.year)
    })

    kept_photos =
      tx.keeps_rule("photos change only on one's own report of this year", photos_are_open)
    proved require kept_photos

    kept_years = tx.keeps_rule("an earlier year isn't reopened", years_go_forward(before, after))
    proved require kept_years

    // Otherwise a report that's corrected and then put back would revive a choice or a repair.
    revisions_rise = after.reports.all_changes(before.reports, (_, old_report, new_report) => {
      (some(was), some(now)) = (old_report, new_report) else return true
      now.revision > was.revision
    })

    kept_revisions = tx.keeps_rule("a correction is a new revision", revisions_rise)
    proved require kept_revisions

    are_informed = choices_are_informed(before, after, tx.user_id)
    kept_informed = tx.keeps_rule("a choice is its maker's own, among saved reports", are_informed)
    proved require kept_informed

    covers_saved = after.repairs.all_changes(before.repairs, ((wall_id, _), _, saved) => {
      repair = saved else return true
      repair.covers.all(it => after.has_report(it) or after.has_kept(wall_id, it))
    })

    kept_covers = tx.keeps_rule("a repair covers only saved reports", covers_saved)
    proved require kept_covers

    walls_stay = after.walls.all_old_rows(before.walls, it => not before.is_reported_this_year(it))
    kept_walls = tx.keeps_rule("a wall that has a report this year stays", walls_stay)
    proved require kept_walls

    // Without its receipt, a late copy would be taken for news.
    receipts_stay = after.receipts.all_changes(before.receipts, ((sender_id, _), was, now) => {
      sender_id == tx.user_id and moves_on(was, now)
    })

    kept_receipts = tx.keeps_rule("a receipt is its sender's, and stays", receipts_stay)
    proved require kept_receipts

    own_name = after.names.all_changes(before.names, (id, _, _) => id == tx.user_id)
    tx.guard_rule("only a head mason sets someone else's name", is_head_mason or own_name)
    are_backed = invitations_are_backed(after, tx.members)
    tx.guard_rule("an unused invitation is from someone who is still a head mason", are_backed)
    guard_own_rows(before, after, edit tx)
    guard_touches(before, after, edit tx)
  }

  // These hold for all the rows, so a new release also tests them on the rows that it starts with.
  fn invariants(before: State, after: State, edit checks: saved_state.Checks) {
    under_own_id = after.walls.all_changes(before.walls, (id, _, saved) => {
      wall = saved else return true
      id == wall.id()
    })

    kept_once = checks.keeps_rule("a wall is listed once", under_own_id)
    proved require kept_once

    guard_references(before, after, edit checks)

    // A start has an empty `before`, and its proof needs to see each saved wall tested.
    are_tested = before.walls.size() > 0 or after.has_valid_walls()
    checks.guard_rule("a wall is listed once", are_tested)
    prove if are_tested and before.walls.size() == 0 { after.is_valid() }
    proved require if before.is_valid() and checks.have_passed() { after.is_valid() }
  }
}

// What the proofs about a whole quarter rest on. It's true of every State that the server holds.
pub spec fn State.is_valid(self) -> Bool {
  every id: Text {
    if @walls.row(id) is some(wall) { wall.has_id(id) }
  }
}

pub proof fn new_state_is_valid() { claim State {}.is_valid() }

fn State.has_valid_walls(self) -> Bool {
  claim if result { @is_valid() }

  saved = @walls.all().to_list()
  for done, (id, wall) in saved {
    invariant every (earlier_id, earlier) in saved[..done] { earlier.has_id(earlier_id) }

    if id != wall.id() { return false }
  }

  true
}

// A receipt can only give way to one for a later version, or to a discard.
fn moves_on(was: Receipt?, now: Receipt?) -> Bool {
  match (was, now) {
    (none, _) | (_, some(:discarded)) => true
    (some(:report(earlier)), some(:report(later))) => earlier.version < later.version
    else => false
  }
}

fn reports_are_signed(before: State, after: State, user_id: Text, is_head_mason: Bool) -> Bool {
  may_load_sample = is_head_mason and before.quarters.size() == 0
  after.reports.all_new_values(
    before.reports,
    report => report.author,
    author => author == :member(user_id) or (author is :made_up(_) and may_load_sample),
  )
}

fn lists_are_unchanged(before: State, after: State) -> Bool {
  after.quarters.all_changes(before.quarters, (_, _, _) => false)
    and after.houses.all_changes(before.houses, (_, _, _) => false)
    and after.walls.all_changes(before.walls, (_, _, _) => false)
    and after.repairs.all_changes(before.repairs, (_, _, _) => false)
}

fn reports_are_in_open_years(before: State, after: State) -> Bool {
  after.reports.all_old_rows(before.reports, it => after.is_open(it.quarter_id, it.face.year))
    and after.reports.all_new_values(
      before.reports,
      report => (report.quarter_id, report.face.year),
      ((id, year)) => after.is_open(id, year),
    )
}

fn State.is_open(self, quarter_id: Str, year: Int) -> Bool {
  @quarters.get(quarter_id) is some(quarter) and quarter.year() == year
}

fn State.is_open_for_wall(self, wall_id: Str, year: Int) -> Bool {
  @walls.get(wall_id) is some(wall) and @is_open(wall.quarter_id, year)
}

fn years_go_forward(before: State, after: State) -> Bool {
  after.quarters.all_changes(before.quarters, (_, old_quarter, new_quarter) => {
    (some(was), some(now)) = (old_quarter, new_quarter) else return true
    was.year() <= now.year()
  })
}

fn choices_are_informed(before: State, after: State, user_id: Text) -> Bool {
  after.choices.all_changes(before.choices, (_, _, saved) => {
    choice = saved else return true
    choice.mason_id == user_id and choice.among.all(it => after.has_report(it))
  })
}

// Whether that report is saved, and now reads just so.
fn State.has_report(self, sighting: Sighting) -> Bool {
  @reports.get(sighting.report_id) is some(report)
    and report.revision == sighting.revision
    and report.observation.findings == sighting.findings
}

// Whether a saved choice on that wall kept that report, when it read just so.
fn State.has_kept(self, wall_id: Text, sighting: Sighting) -> Bool {
  claim result == any key: FaceKey {
    key.0 == wall_id
      and @choices.row(key) is some(choice)
      and choice.report_id == sighting.report_id
      and choice.among.has(sighting)
  }

  @choices.all().under(wall_id).values().any(choice => choice.kept().has(sighting))
}

// The rules aren't told which accounts have changed, so this looks at the whole team.
fn invitations_are_backed(db: State, team: members.Members) -> Bool {
  db.inviters.all().to_list().all(((id, inviter_id)) => {
    if team.get(id)?.invited != true { return true }
    team.get(inviter_id) is some(it) and it.role >= Role.head_mason.rank and not it.disabled
  })
}

fn guard_own_rows(before: State, after: State, edit tx: saved_state.Tx) {
  own_errands =
    after.errands.all_new_values(before.errands, it => it.surveyor_id, id => id == tx.user_id)
  tx.guard_rule("nobody says where someone else is going", own_errands)

  own_photos = after.photos.all_old_rows(before.photos, it => it.owner == tx.user_id)
    and after.photos.all_new_values(before.photos, it => it.owner, id => id == tx.user_id)
  tx.guard_rule("only its owner adds or removes a photo", own_photos)
}

// A change that isn't numbered wouldn't reach its maker's copy, and would seem undone when the
// signal went.
fn guard_touches(before: State, after: State, edit tx: saved_state.Tx) {
  user_id = copy tx.user_id
  are_own = after.touches.all_changes(before.touches, ((id, _), _, now) => {
    id == user_id and now is not none
  })

  tx.guard_rule("a touch is its maker's, and stays", are_own)

  for_reports = after.reports.all_changes(before.reports, (_, was, now) => {
    [was, now].all(saved => {
      report = saved else return true
      report.author is :made_up(_) or is_touched(before, after, user_id, report.face.wall_id)
    })
  })

  for_photos = after.photos.all_changes(before.photos, ((report_id, _), _, _) => {
    report = before.reports.get(report_id) else return false
    is_touched(before, after, user_id, report.face.wall_id)
  })

  for_choices = after.choices.all_changes(before.choices, ((wall_id, _, _), _, _) => {
    is_touched(before, after, user_id, wall_id)
  })

  for_repairs = after.repairs.all_changes(before.repairs, ((wall_id, _), _, _) => {
    is_touched(before, after, user_id, wall_id)
  })

  for_errands = after.errands.all_changes(before.errands, (house_id, _, _) => {
    not after.houses.has(house_id) or is_touched(before, after, user_id, house_id)
  })

  are_numbered = for_reports and for_photos and for_choices and for_repairs and for_errands
  tx.guard_rule("a change is numbered for its maker's phone", are_numbered)
}

fn is_touched(before: State, after: State, user_id: Text, id: Text) -> Bool {
  touch = after.touches.get((user_id, id)) else return false
  quarter_id = after.walls.get(id)?.quarter_id else after.houses.get(id)?.quarter_id
  quarter_id == touch.quarter_id and touch.number > before.last_touch(user_id, touch.quarter_id)
}

fn guard_references(before: State, after: State, edit checks: saved_state.Checks) {
  quarters_stay = after.quarters.all_changes(before.quarters, (id, _, quarter) => {
    quarter is not none or after.houses.count_by(it => it.quarter, id) == 0
  })

  checks.guard_rule("a quarter that has houses stays", quarters_stay)

  houses_stay = after.houses.all_changes(before.houses, (id, old_house, new_house) => {
    was = old_house else return true
    new_house?.quarter_id == was.quarter_id or after.walls.count_by(it => it.house, id) == 0
  })

  checks.guard_rule("a house that has walls stays", houses_stay)

  have_quarters =
    after.houses.all_new_values(before.houses, it => it.quarter_id, id => after.quarters.has(id))
  checks.guard_rule("a house's quarter is listed", have_quarters)

  have_houses = after.walls.all_changes(before.walls, (_, _, saved) => {
    after.has_houses_of(saved else return true)
  })

  checks.guard_rule("a wall's houses are in its quarter", have_houses)
}

pub fn State.has_houses_of(self, wall: Wall) -> Bool {
  if wall.beyond is :house(id) and @houses.get(id)?.quarter_id != wall.quarter_id { return false }
  @houses.get(wall.house_id)?.quarter_id == wall.quarter_id
}
