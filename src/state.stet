// What the server saves, and the rules that every change has to follow. Rows are held in memory,
// and each change is synced to a log on disk before the reply is sent.
import server/backend_uploads { SavedFile }
import server/members
import server/private_rows { Private }
import server/saved_state
import server/store
import ./faces { Choice, Repair }
import ./roles { Role }
import ./rows { Errand, FaceId, FaceKey, House, Name, Quarter, Report, Wall }

pub type State {
  pub names: store.Table<Text, Name> = store.Table(),  // by user id
  pub quarters: store.Table<Text, Quarter> = store.Table(),
  pub houses: store.Table<Text, House, store.InMemory, HouseIndexes> = store.Table(),
  pub walls: store.Table<Text, Wall, store.InMemory, WallIndexes> = store.Table(),
  pub reports: store.Table<Text, Report, store.InMemory, ReportIndexes> = store.Table(),
  pub choices: store.Table<FaceKey, Choice> = store.Table(),
  pub repairs: store.Table<(Text, Int), Repair> = store.Table(),  // by wall id and year
  pub errands: store.Table<Text, Errand> = store.Table(),         // by house id

  // The key is the report's id and then the photo's, and the owner is the report's author.
  pub photos: store.Table<(Text, Text), Private<SavedFile>> = store.Table(),
}

pub State is store.Tables

pub data HouseIndexes { quarter: store.Index<Text> }

pub HouseIndexes is store.Indexes<Text, House> {
  fn add_keys(edit self, _id: Text, house: House) { @quarter.add(house.quarter_id) }
}

pub data WallIndexes { quarter: store.Index<Text>, house: store.Index<Text> }

pub WallIndexes is store.Indexes<Text, Wall> {
  fn add_keys(edit self, _id: Text, wall: Wall) {
    @quarter.add(wall.quarter_id)
    @house.add(wall.house_id)
    if wall.beyond is :house(neighbor_id) { @house.add(neighbor_id) }
  }
}

pub data ReportIndexes { face: store.Index<FaceKey> }

pub ReportIndexes is store.Indexes<Text, Report> {
  fn add_keys(edit self, _id: Text, report: Report) { @face.add(report.face.key()) }
}

pub fn State.report_count(self, face: FaceId) -> Int {
  @reports.count_by(it => it.face, face.key())
}

fn State.is_open(self, quarter_id: Str, year: Int) -> Bool {
  @quarters.get(quarter_id) is some(quarter) and quarter.year() == year
}

pub fn State.is_reported_this_year(self, wall: Wall) -> Bool {
  year = @quarters.get(wall.quarter_id)?.year() else return false
  @report_count(wall.face(year, :near)) > 0 or @report_count(wall.face(year, :far)) > 0
}

pub const database = saved_state.Database<State>.new()

// Users sign in with an email address that they've shown is theirs. Their session is in a cookie.
pub const store_options: saved_state.Options = saved_state.Options {
  members: members.Options {
    token_transport: :cookie,
    names: :confirmed_emails,
    top_role: Role.head_mason.rank,  // This lets one head mason remove another who has left.
  },
}

pub State is saved_state.Stored {
  keeps_members = true
  keeps_jobs = true
  keeps_files = true
  staff_role = Role.head_mason.rank

  // This runs after every change. If a rule is broken, nothing is saved.
  fn rules(before: State, after: State, edit tx: saved_state.Tx) {
    // A new table won't compile until it's listed here.
    State { names, quarters, houses, walls, reports, choices, repairs, errands, photos } = after
    is_head_mason = tx.role >= Role.head_mason.rank

    only_own_name = names.all_changes(before.names, (id, _, _) => id == tx.user_id)
    tx.guard_rule("only a head mason sets someone else's name", is_head_mason or only_own_name)

    same_lists = quarters.all_changes(before.quarters, (_, _, _) => false)
      and houses.all_changes(before.houses, (_, _, _) => false)
      and walls.all_changes(before.walls, (_, _, _) => false)
      and repairs.all_changes(before.repairs, (_, _, _) => false)
    kept_lists = tx.keeps_rule("only a head mason keeps the lists", is_head_mason or same_lists)
    proved require kept_lists

    only_own = reports.all_old_rows(before.reports, report => report.author == :member(tx.user_id))
    kept_own = tx.keeps_rule("only its author changes or withdraws a report", only_own)
    proved require kept_own

    may_load_sample = is_head_mason and before.quarters.size() == 0
    in_own_name = reports.all_new_values(
      before.reports,
      report => report.author,
      author => author == :member(tx.user_id) or (author is :made_up(_) and may_load_sample),
    )
    kept_name = tx.keeps_rule("nobody files a report in another's name", in_own_name)
    proved require kept_name

    same_choices = choices.all_changes(before.choices, (_, _, _) => false)
    kept_choices =
      tx.keeps_rule("only a head mason chooses between duplicates", is_head_mason or same_choices)
    proved require kept_choices

    duplicates_stay = reports.all_changes(before.reports, (_, old_report, new_report) => {
      face = old_report?.face else return true
      new_report?.face == face or before.report_count(face) <= 1
    })

    kept_duplicates = tx.keeps_rule("a duplicate isn't withdrawn", duplicates_stay)
    proved require kept_duplicates

    only_open_years = reports.all_old_rows(
      before.reports,
      report => after.is_open(report.quarter_id, report.face.year),
    )
      and reports.all_new_values(
        before.reports,
        report => (report.quarter_id, report.face.year),
        ((id, year)) => after.is_open(id, year),
      )
    kept_history = tx.keeps_rule("an earlier year's reports never change", only_open_years)
    proved require kept_history

    years_go_on = quarters.all_changes(before.quarters, (_, old_quarter, new_quarter) => {
      (some(was), some(now)) = (old_quarter, new_quarter) else return true
      was.year() <= now.year()
    })

    kept_years = tx.keeps_rule("an earlier year isn't reopened", years_go_on)
    proved require kept_years

    reported_walls_stay =
      walls.all_old_rows(before.walls, wall => not before.is_reported_this_year(wall))
    kept_walls = tx.keeps_rule("a wall that has a report this year stays", reported_walls_stay)
    proved require kept_walls

    own_errands =
      errands.all_new_values(before.errands, it => it.surveyor_id, id => id == tx.user_id)
    tx.guard_rule("nobody says where someone else is going", own_errands)

    own_photos = photos.all_old_rows(before.photos, it => it.owner == tx.user_id)
      and photos.all_new_values(before.photos, it => it.owner, id => id == tx.user_id)
    tx.guard_rule("only its owner adds or removes a photo", own_photos)
  }

  // These hold for all the rows, so a new release also tests them on the rows that it starts with.
  fn invariants(before: State, after: State, edit checks: saved_state.Checks) {
    State { quarters, houses, walls, .. } = after

    under_own_id = walls.all_changes(before.walls, (id, _, saved) => {
      wall = saved else return true
      id == wall.id()
    })

    kept_once = checks.keeps_rule("a wall is listed once", under_own_id)
    proved require kept_once

    quarters_stay = quarters.all_changes(before.quarters, (id, _, quarter) => {
      quarter is not none or houses.count_by(it => it.quarter, id) == 0
    })

    checks.guard_rule("a quarter that has houses stays", quarters_stay)

    houses_stay = houses.all_changes(before.houses, (id, _, house) => {
      house is not none or walls.count_by(it => it.house, id) == 0
    })

    checks.guard_rule("a house that has walls stays", houses_stay)
  }
}
