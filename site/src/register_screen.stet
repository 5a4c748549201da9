// The head mason's lists of a quarter's houses and walls, which everyone can search.
import ../../src/account
import ../../src/houses
import ../../src/survey
import ./house_table { HouseTable }
import ./shell { QuarterShell }

view RegisterScreen(quarter_id: Text) at "/quarters/{quarter_id}/register" in QuarterShell {
  live me = await Server.account.me()
  live all_houses = await Server.houses.list(quarter_id)
  live walls = await Server.survey.walls(quarter_id)

  <title>"Register"</title>
  <header>
    <hgroup>
      <h1>"Register"</h1>
      <p>"The quarter's houses, and the walls between them."</p>
    </hgroup>
  </header>
  <HouseTable
    quarter_id={quarter_id}
    all_houses={@all_houses}
    walls={@walls}
    may_edit={@me.is_head_mason}
  />
}
