// The first screen, which lists the town's quarters.
import icons { Icon }
import router
import ../../src/account
import ../../src/quarters { ListedQuarter }
import ../../src/sample
import ./quarter_forms { Countdown, NewQuarter }
import ./shell { TownShell }

view QuartersScreen() at "/" in TownShell {
  live me = await Server.account.me()
  live listed = await Server.quarters.list()
  live archived = @listed.filter(it => it.quarter.is_archived)
  var is_adding = false

  <div class="banner"><img src="/skyline.svg" alt=""/></div>
  <header>
    <hgroup>
      <h1>"Quarters"</h1>
      <p>"Every shared wall has two faces, and each household sees only one."</p>
    </hgroup>
    if @me.is_head_mason {
      <a class="button" href="/people"><Icon name={icons.users}/>"The team"</a>
      <button class="primary" on.click={@is_adding = true}>
        <Icon name={icons.plus}/>"Add a quarter"
      </button>
    }
  </header>
  if @listed.is_empty() { <NoQuarters is_head_mason={@me.is_head_mason}/> }
  <Cards listed={@listed.filter(it => not it.quarter.is_archived)}/>
  if not @archived.is_empty() {
    <details>
      <summary>"Archived ({@archived.size})"</summary>
      <Cards listed={@archived}/>
    </details>
  }
  if @is_adding { <NewQuarter on.close={@is_adding = false}/> }
}

view NoQuarters(is_head_mason: Bool) {
  <div class="empty">
    if is_head_mason {
      <p>"Begin by adding a quarter. Then list its houses and walls, and invite your surveyors."</p>
      <button
        on.click={
          id = await Server.sample.load()
          router.push("/quarters/{id}")
        }
      >
        "Load a sample quarter"
      </button>
    } else {
      <p>"The head mason hasn't listed a quarter yet."</p>
    }
  </div>
}

view Cards(listed: List<ListedQuarter>) {
  <div class="quarters">
    for entry in listed key entry.quarter.id { <QuarterCard listed={entry}/> }
  </div>
}

view QuarterCard(listed: ListedQuarter) {
  quarter = listed.quarter

  <a class="card stack" href="/quarters/{quarter.id}" aria-label={quarter.details.name}>
    <hgroup>
      <h2>{quarter.details.name}</h2>
      <p><Countdown quarter={quarter}/></p>
    </hgroup>
    <div class="bar">
      for tally in listed.tallies {
        <span class="verdict-{tally.verdict.name}" style.flex-grow="{tally.walls}"></span>
      }
    </div>
    <ul class="tallies">
      for tally in listed.tallies {
        <li class="verdict-{tally.verdict.name}">"{tally.verdict.title} ({tally.walls})"</li>
      }
    </ul>
    if listed.tallies.is_empty() { <p class="muted">"No walls are listed yet."</p> }
  </a>
}
