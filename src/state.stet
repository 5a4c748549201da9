// What the server saves. Rows are held in memory, and each change is synced to a log on disk before
// the reply is sent. A new table needs a rule in rules.stet.
part rules

import server/backend_uploads { SavedFile }
import server/members
import server/private_rows { Private }
import server/saved_state
import server/store
import ./faces { Choice, Repair, Sighting }
import ./roles { Role }
import ./rows { Errand, FaceId, FaceKey, House, Name, Quarter, Receipt, Report, Touch, Wall }

pub type State {
  pub names: store.Table<Text, Name> = store.Table(),  // by user id

  // Who last invited each person, by that person's id. Earlier releases didn't record it.
  pub inviters: store.Table<Text, Text> = store.Table(),

  pub quarters: store.Table<Text, Quarter> = store.Table(),
  pub houses: store.Table<Text, House, store.InMemory, HouseIndexes> = store.Table(),
  pub walls: store.Table<Text, Wall, store.InMemory, WallIndexes> = store.Table(),
  pub reports: store.Table<Text, Report, store.InMemory, ReportIndexes> = store.Table(),
  pub choices: store.Table<FaceKey, Choice> = store.Table(),
  pub repairs: store.Table<(Text, Int), Repair> = store.Table(),  // by wall id and year
  pub errands: store.Table<Text, Errand> = store.Table(),         // by house id

  // The key is the report's id and then the photo's, and the owner is the report's author.
  pub photos: store.Table<(Text, Text), Private<SavedFile>> = store.Table(),

  // The key is the sender's id, and then the id that her phone gave to what it stored.
  pub receipts: store.Table<(Text, Text), Receipt, store.InMemory, ReceiptIndexes> = store.Table(),

  // The key is the person's id, and then the wall's or the house's.
  pub touches: store.Table<(Text, Text), Touch, store.InMemory, TouchIndexes> = store.Table(),
}

pub State is store.Tables

pub data HouseIndexes { quarter: store.Index<Text> }

pub HouseIndexes is store.Indexes<Text, House> {
  fn add_keys(edit self, _id: Text, house: House) { @quarter.add(house.quarter_id) }
}

pub data WallIndexes { quarter: store.Index<Text>, house: store.Index<Text> }

pub WallIndexes is store.Indexes<Text, Wall> {
  fn add_keys(edit self, _id: Text, wall: Wall) {
    @quarter.add(wall.quarter_id)
    @house.add(wall.house_id)
    if wall.beyond is :house(neighbor_id) { @house.add(neighbor_id) }
  }
}

pub data ReportIndexes { face: store.Index<FaceKey> }

pub ReportIndexes is store.Indexes<Text, Report> {
  fn add_keys(edit self, _id: Text, report: Report) { @face.add(report.face.key()) }
}

pub data ReceiptIndexes { report: store.Index<Text> }

pub ReceiptIndexes is store.Indexes<(Text, Text), Receipt> {
  fn add_keys(edit self, _key: (Text, Text), receipt: Receipt) {
    if receipt is :report(filed) { @report.add(filed.report_id) }
  }
}

pub data TouchIndexes { order: store.Index<(Text, Text, Int)> }

pub TouchIndexes is store.Indexes<(Text, Text), Touch> {
  fn add_keys(edit self, key: (Text, Text), touch: Touch) {
    @order.add((key.0, touch.quarter_id, touch.number))
  }
}

// Returns the number of this person's latest change in that quarter, or 0.
pub fn State.last_touch(self, user_id: Str, quarter_id: Str) -> Int {
  latest = @touches.all_by(it => it.order).under((user_id, quarter_id)).reversed().limit(1)
  latest.values().first()?.number else 0
}

// Records that this person has changed that wall or house, for their phone.
pub fn State.touch(edit self, user_id: Str, quarter_id: Str, id: Str) {
  @touches.put((user_id, id), Touch { quarter_id, number: @last_touch(user_id, quarter_id) + 1 })
}

pub fn State.touch_wall_of(edit self, user_id: Str, report: Report) {
  @touch(user_id, report.quarter_id, report.face.wall_id)
}

// The routes and the rules that judge them both call these two, so each has a claim of its own.
pub fn State.report_count(self, face: FaceId) -> Int {
  claim (result > 0) == any id: Text { @reports.row(id)?.face == face }
  claim (result > 1) == any id: Text {
    any other: Text {
      id != other and @reports.row(id)?.face == face and @reports.row(other)?.face == face
    }
  }

  @reports.count_by(it => it.face, face.key())
}

pub fn State.is_reported_this_year(self, wall: Wall) -> Bool {
  claim result == any id: Text {
    @reports.row(id) is some(report)
      and wall.has_id(report.face.wall_id)
      and @quarters.row(wall.quarter_id)?.replastering.year == report.face.year
  }

  year = @quarters.get(wall.quarter_id)?.year() else return false
  @report_count(wall.face(year, :near)) > 0 or @report_count(wall.face(year, :far)) > 0
}

pub const database = saved_state.Database<State>.new()

// Users sign in with an email address that they've shown is theirs. Their session is in a cookie.
pub const store_options: saved_state.Options = saved_state.Options {
  members: members.Options {
    token_transport: :cookie,
    names: :confirmed_emails,
    top_role: Role.head_mason.rank,  // This lets one head mason remove another who has left.
  },
}
