// All that a phone needs to show a quarter's visits and sheets without a signal.
import json { Json }
import server/backend { Now, User }
import ../share/due { DueFace }
import ./account { Me }
import ./errands { ShownErrand }
import ./houses { ShownHouse }
import ./quarters { ShownQuarter }
import ./sheets { Kept, ShownReport }
import ./state { State }
import ./survey { ShownFace, ShownWall }

// A FaceSheet, without the parts that its wall has.
pub data CopiedFace is Json { reports: List<ShownReport>, kept: Kept?, due: DueFace }

pub data CopiedWall is Json { shown: ShownWall, near: CopiedFace, far: CopiedFace }

pub data QuarterCopy is Json {
  me: Me,
  quarter: ShownQuarter,
  houses: List<ShownHouse>,
  walls: List<CopiedWall>,
  errands: List<ShownErrand>,
}

export query of_quarter(user: User, db: State, now: Now, quarter_id: Text) -> QuarterCopy {
  QuarterCopy {
    me: account.me(user, db),
    quarter: quarters.one(user, db, now, quarter_id),
    houses: houses.in_quarter(db, quarter_id),
    walls: survey.in_quarter(db, quarter_id).map(shown => CopiedWall {
      shown,
      near: CopiedFace(db, user, shown, shown.near),
      far: CopiedFace(db, user, shown, shown.far),
    }),
    errands: errands.today(user, db, now, quarter_id),
  }
}

fn CopiedFace.new(db: State, user: User, wall: ShownWall, face: ShownFace) -> CopiedFace {
  sheet = sheets.face_sheet(db, user, wall, face)
  CopiedFace { reports: sheet.reports, kept: sheet.kept, due: sheet.due }
}
