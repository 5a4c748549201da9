// A hairline on both faces comes before a wall that's about to fall on one, so the order of the
// repair list isn't enough to bring such a wall to the head mason's notice.
import ../../src/repairs { ListedRepair }
import ./badges { CarriedLabel }

pub view SevereWarning(listed: List<ListedRepair>) {
  dangerous = listed.filter(it => it.is_in_warning)

  if not dangerous.is_empty() {
    <div class="alert danger severe">
      <p>
        <strong>"Severe damage is waiting for repair: "</strong>
        for i, repair in dangerous key repair.wall.id {
          ListedRepair { wall, due, .. } = repair
          if i > 0 { ", " }
          <a href="/quarters/{wall.quarter_id}/walls/{wall.id}">{wall.name}</a>
          <CarriedLabel faces={[due.near, due.far].filter(it => it.findings?.is_severe() == true)}/>
        }
      </p>
    </div>
  }
}
