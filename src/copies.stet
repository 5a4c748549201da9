// All that a phone needs to show a quarter's visits and sheets without a signal.
import json { Json }
import server/backend { Now, User }
import ../share/due { DueFace }
import ./access
import ./account { Me }
import ./errands { ShownErrand }
import ./houses { ShownHouse }
import ./quarters { ShownQuarter }
import ./sheets { Kept, ShownReport }
import ./state { State }
import ./survey { ShownFace, ShownWall }

// A FaceSheet, without the parts that its wall has.
pub data CopiedFace is Json { reports: List<ShownReport>, kept: Kept?, due: DueFace }

pub data CopiedWall is Json { shown: ShownWall, near: CopiedFace, far: CopiedFace }

// It has every change of hers up to the one that's numbered `last_touch`.
pub data QuarterCopy is Json {
  me: Me,
  quarter: ShownQuarter,
  houses: List<ShownHouse>,
  walls: List<CopiedWall>,
  errands: List<ShownErrand>,
  last_touch: Int = 0,
}

export query of_quarter(user: User, db: State, now: Now, quarter_id: Text) -> QuarterCopy {
  claim if succeeds and db.is_valid() {
    every wall in result.walls { wall.shown.is_current_in(db, quarter_id) }
  }

  claim if succeeds {
    every wall in result.walls {
      wall.near.is_fit_for(db, user) and wall.far.is_fit_for(db, user)
    }
  }

  QuarterCopy {
    me: account.me(user, db),
    quarter: quarters.one(user, db, now, quarter_id),
    houses: houses.in_quarter(db, quarter_id),
    walls: survey.in_quarter(db, quarter_id).map(shown => CopiedWall(db, user, shown)),
    errands: errands.today(user, db, now, quarter_id),
    last_touch: db.last_touch(user.id, quarter_id),
  }
}

// The walls that she has changed after the touch `since`, as they now stand, with their houses and
// all of today's errands.
pub data OwnChanges {
  since: Int,
  last_touch: Int,
  houses: List<ShownHouse>,
  walls: List<CopiedWall>,
  errands: List<ShownErrand>,
}

// This is small, where a whole copy can take minutes. It returns none if she has changed nothing.
export query own_changes(
  user: User,
  db: State,
  now: Now,
  quarter_id: Text,
  since: Int,
) -> OwnChanges? {
  claim if succeeds and result is some(changes) {
    every wall in changes.walls {
      wall.near.is_fit_for(db, user) and wall.far.is_fit_for(db, user)
    }
  }

  year = access.quarter(db, quarter_id).year()
  ids = access.touched_since(db, user, quarter_id, since)
  if ids.is_empty() { return none }
  touched = ids.filter_map(id => db.walls.get(id))
  house_ids = Set.of(touched.flat_map(wall => [wall.seen_from(:near), wall.seen_from(:far)]))
  OwnChanges {
    since,
    last_touch: db.last_touch(user.id, quarter_id),
    houses: house_ids.keys().map(id => ShownHouse(id, access.house(db, id))),
    walls: touched.map(wall => CopiedWall(db, user, survey.paired(db, wall, year))),
    errands: errands.today(user, db, now, quarter_id),
  }
}

fn CopiedWall.new(db: State, user: User, shown: ShownWall) -> CopiedWall {
  CopiedWall {
    shown,
    near: CopiedFace(db, user, shown, shown.near),
    far: CopiedFace(db, user, shown, shown.far),
  }
}

fn CopiedFace.new(db: State, user: User, wall: ShownWall, face: ShownFace) -> CopiedFace {
  claim result.is_fit_for(db, user)

  sheet = sheets.face_sheet(db, user, wall, face)
  CopiedFace { reports: sheet.reports, kept: sheet.kept, due: sheet.due }
}

// Says that it names no photo that this person may not see.
spec fn CopiedFace.is_fit_for(self, db: State, user: User) -> Bool {
  every report in @reports {
    every id in report.photo_ids { access.may_see_photo(db, user, report.id, id) }
  }
}
