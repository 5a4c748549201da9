// All that a phone needs to show a quarter's visits and sheets without a signal.
import json { Json }
import server/backend { Now, User }
import ../share/due { DueFace }
import ./access
import ./account { Me }
import ./errands { ShownErrand }
import ./houses { ShownHouse }
import ./quarters { ShownQuarter }
import ./sheets { Kept, ShownReport }
import ./state { State }
import ./survey { ShownFace, ShownWall }

// A FaceSheet, without the parts that its wall has.
pub data CopiedFace is Json { reports: List<ShownReport>, kept: Kept?, due: DueFace }

pub data CopiedWall is Json { shown: ShownWall, near: CopiedFace, far: CopiedFace }

pub data QuarterCopy is Json {
  me: Me,
  quarter: ShownQuarter,
  houses: List<ShownHouse>,
  walls: List<CopiedWall>,
  errands: List<ShownErrand>,
}

export query of_quarter(user: User, db: State, now: Now, quarter_id: Text) -> QuarterCopy {
  claim if succeeds and db.is_valid() {
    every wall in result.walls { wall.shown.is_current_in(db, quarter_id) }
  }

  claim if succeeds {
    every wall in result.walls {
      wall.near.is_fit_for(db, user) and wall.far.is_fit_for(db, user)
    }
  }

  QuarterCopy {
    me: account.me(user, db),
    quarter: quarters.one(user, db, now, quarter_id),
    houses: houses.in_quarter(db, quarter_id),
    walls: survey.in_quarter(db, quarter_id).map(shown => CopiedWall {
      shown,
      near: CopiedFace(db, user, shown, shown.near),
      far: CopiedFace(db, user, shown, shown.far),
    }),
    errands: errands.today(user, db, now, quarter_id),
  }
}

fn CopiedFace.new(db: State, user: User, wall: ShownWall, face: ShownFace) -> CopiedFace {
  claim result.is_fit_for(db, user)

  sheet = sheets.face_sheet(db, user, wall, face)
  CopiedFace { reports: sheet.reports, kept: sheet.kept, due: sheet.due }
}

// Says that it names no photo that this person may not see.
spec fn CopiedFace.is_fit_for(self, db: State, user: User) -> Bool {
  every report in @reports {
    every id in report.photo_ids { access.may_see_photo(db, user, report.id, id) }
  }
}
