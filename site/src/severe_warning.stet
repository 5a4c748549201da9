// A hairline on both faces comes before a wall that's about to fall on one, so the order of the
// repair list isn't enough to bring such a wall to the head mason's notice.
import ../../share/verdicts { needs_warning }
import ../../src/repairs { ListedRepair }
import ../../src/survey { ShownWall }

pub view SevereWarning(listed: List<ListedRepair>) {
  walls = listed.map(it => it.wall).filter(is_dangerous)

  if not walls.is_empty() {
    <div class="alert danger severe">
      <p>
        <strong>"Severe damage is waiting for repair: "</strong>
        for i, wall in walls {
          if i > 0 { ", " }
          <a href="/quarters/{wall.quarter_id}/walls/{wall.id}">{wall.name}</a>
        }
      </p>
    </div>
  }
}

fn is_dangerous(wall: ShownWall) -> Bool {
  needs_warning(wall.near.findings, wall.far.findings, wall.repaired_at)
}
