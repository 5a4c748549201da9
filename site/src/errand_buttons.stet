// What's been said about a house today, and the buttons to say something else.
import ../../src/errands { ErrandStatus, ShownErrand }
import ../../src/houses { ShownHouse }
import ./signal

pub view ErrandButtons(house: ShownHouse, today: List<ShownErrand>) {
  live errand = today.first_where(it => it.house_id == house.id)

  <div class="row errand">
    if @errand is some(said) {
      <span class="badge" class.primary={said.status is :going}>{news(said)}</span>
    }
    if @errand?.status != :going {
      <Announce house={house} status={:going} label="I'm going"/>
    } else if @errand?.is_mine == true {
      <Announce house={house} status={:nobody_home} label="Nobody home"/>
      <button
        class="small ghost"
        aria-label="Not going: {house.name}"
        on.click={
          signal.check()
          await Server.errands.cancel(house.id)
        }
      >
        "Not going"
      </button>
    }
  </div>
}

view Announce(house: ShownHouse, status: ErrandStatus, label: Str) {
  <button
    class="small"
    aria-label="{label}: {house.name}"
    on.click={
      signal.check()
      await Server.errands.announce(house.id, status)
    }
  >
    {label}
  </button>
}

fn news(errand: ShownErrand) -> Text {
  match (errand.status, errand.is_mine) {
    (:going, true) => "You're going today"
    (:going, false) => "{errand.surveyor} is going today"
    (:nobody_home, _) => "Nobody was home today"
  }
}
