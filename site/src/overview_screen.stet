// A quarter at a glance.
import ../../src/account
import ../../src/quarters
import ./quarter_forms { Countdown, QuarterMenu }
import ./shell { QuarterShell }

view OverviewScreen(quarter_id: Text) at "/quarters/{quarter_id}" in QuarterShell {
  live me = await Server.account.me()
  live quarter = await Server.quarters.one(quarter_id)

  <title>{@quarter.details.name}</title>
  <header>
    <hgroup>
      <h1>{@quarter.details.name}</h1>
      <p><Countdown quarter={@quarter}/></p>
    </hgroup>
    if @me.is_head_mason { <QuarterMenu quarter={@quarter}/> }
  </header>
}
