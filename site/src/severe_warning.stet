// A hairline on both faces comes before a wall that's about to fall on one, so the order of the
// repair list isn't enough to bring such a wall to the head mason's notice.
import ../../src/repairs { ListedRepair }
import ./badges { CarriedLabel }

pub view SevereWarning(listed: List<ListedRepair>) {
  walls = listed.filter(it => it.is_in_warning).map(it => it.wall)

  if not walls.is_empty() {
    <div class="alert danger severe">
      <p>
        <strong>"Severe damage is waiting for repair: "</strong>
        for i, wall in walls {
          if i > 0 { ", " }
          <a href="/quarters/{wall.quarter_id}/walls/{wall.id}">{wall.name}</a>
          carried = [wall.near, wall.far].filter_map(face => face.carried)
          <CarriedLabel carried={carried.filter(it => it.findings.is_severe())}/>
        }
      </p>
    </div>
  }
}
