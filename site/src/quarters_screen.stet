// The first screen, which lists the town's quarters.
import icons { Icon }
import router
import ../../src/account
import ../../src/quarters { ShownQuarter }
import ../../src/sample
import ./quarter_forms { Countdown, NewQuarter }
import ./shell { TownShell }

view QuartersScreen() at "/" in TownShell {
  live me = await Server.account.me()
  live listed = await Server.quarters.list()
  var is_adding = false

  <header>
    <hgroup>
      <h1>"Quarters"</h1>
      <p>"Every shared wall has two faces, and each household sees only one."</p>
    </hgroup>
    if @me.is_head_mason {
      <a class="button" href="/people"><Icon name={icons.users}/>"The team"</a>
      <button class="primary" on.click={@is_adding = true}>
        <Icon name={icons.plus}/>"Add a quarter"
      </button>
    }
  </header>
  if @listed.is_empty() { <NoQuarters is_head_mason={@me.is_head_mason}/> }
  <div class="quarters">
    for quarter in @listed { <QuarterCard quarter={quarter}/> }
  </div>
  if @is_adding { <NewQuarter on.close={@is_adding = false}/> }
}

view NoQuarters(is_head_mason: Bool) {
  <div class="empty">
    <img src="/skyline.svg" alt="" width="320"/>
    if is_head_mason {
      <p>"Begin by adding a quarter. Then list its houses and walls, and invite your surveyors."</p>
      <button
        on.click={
          id = await Server.sample.load()
          router.push("/quarters/{id}")
        }
      >
        "Load a sample quarter"
      </button>
    } else {
      <p>"The head mason hasn't listed a quarter yet."</p>
    }
  </div>
}

view QuarterCard(quarter: ShownQuarter) {
  <a class="card stack" href="/quarters/{quarter.id}" aria-label={quarter.details.name}>
    <hgroup>
      <h2>{quarter.details.name}</h2>
      <p><Countdown quarter={quarter}/></p>
    </hgroup>
  </a>
}
