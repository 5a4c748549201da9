// The head mason's lists of a quarter's houses and walls, which everyone can search.
import widgets/tabs
import ../../src/account
import ../../src/houses
import ../../src/survey
import ./house_table { HouseTable }
import ./shell { QuarterShell }
import ./wall_form { UnlistedWalls }
import ./wall_table { WallTable }

type Part = houses | walls

view RegisterScreen(
  quarter_id: Text,
  edit part: Part = :houses,
) at "/quarters/{quarter_id}/register" in QuarterShell {
  live me = await Server.account.me()
  live all_houses = await Server.houses.list(quarter_id)
  live walls = await Server.survey.walls(quarter_id)

  <title>"Register"</title>
  <header>
    <hgroup>
      <h1>"Register"</h1>
      <p>"The quarter's houses, and the walls between them."</p>
    </hgroup>
  </header>
  if @me.is_head_mason { <UnlistedWalls quarter_id={quarter_id}/> }
  <tabs.Tabs
    id="register"
    aria-label="Lists"
    items={Part.all}
    selected={@part}
    on.select={@part = value}
  >
    view label(tab) {
      if tab is :houses { "Houses ({@all_houses.size})" } else { "Walls ({@walls.size})" }
    }
  </tabs.Tabs>
  <tabs.Panel id="register" class="stack">
    match @part {
      :houses => <HouseTable
        quarter_id={quarter_id}
        all_houses={@all_houses}
        walls={@walls}
        may_edit={@me.is_head_mason}
      />
      :walls => <WallTable
        quarter_id={quarter_id}
        all_houses={@all_houses}
        all_walls={@walls}
        may_edit={@me.is_head_mason}
      />
    }
  </tabs.Panel>
}
