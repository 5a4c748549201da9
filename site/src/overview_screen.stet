// A quarter at a glance.
import extra/zoomable { Zoomable }
import ../../src/account
import ../../src/houses
import ../../src/quarters
import ../../src/survey { ShownWall }
import ./plan { Legend, Plan }
import ./progress { Progress }
import ./quarter_forms { Countdown, QuarterMenu }
import ./shell { QuarterShell }

view OverviewScreen(quarter_id: Text) at "/quarters/{quarter_id}" in QuarterShell {
  live me = await Server.account.me()
  live quarter = await Server.quarters.one(quarter_id)
  live all_houses = await Server.houses.list(quarter_id)
  live walls = await Server.survey.walls(quarter_id)

  <title>{@quarter.details.name}</title>
  <header>
    <hgroup>
      <h1>{@quarter.details.name}</h1>
      <p><Countdown quarter={@quarter}/></p>
    </hgroup>
    if @me.is_head_mason { <QuarterMenu quarter={@quarter}/> }
  </header>
  if @walls.is_empty() {
    <div class="empty">
      <p>"The survey can begin once the head mason has listed the houses and their walls."</p>
      <a class="button primary" href="/quarters/{quarter_id}/register">"Open the register"</a>
    </div>
  } else {
    <Figures walls={@walls}/>
    <div class="columns">
      <section class="wide stack">
        <h2>"Plan of the quarter"</h2>
        <Zoomable label="Plan of the quarter">
          <Plan quarter_id={quarter_id} all_houses={@all_houses} walls={@walls}/>
        </Zoomable>
        <Legend all_houses={@all_houses} walls={@walls}/>
      </section>
    </div>
  }
}

view Figures(walls: List<ShownWall>) {
  seen = Progress.of_walls(walls)

  <dl class="stats">
    <div><dt>"Faces inspected"</dt><dd>"{seen.inspected} of {seen.faces}"</dd></div>
    <div>
      <dt>"Damaged on both sides"</dt><dd>"{walls.count(wall => wall.verdict is :both_sides)}"</dd>
    </div>
    <div>
      <dt>"Half-told reports"</dt><dd>"{walls.count(wall => wall.verdict is :half_told)}"</dd>
    </div>
    <div>
      <dt>"Walls found sound"</dt>
      <dd>"{walls.count(wall => wall.verdict is :sound)} of {walls.size}"</dd>
    </div>
  </dl>
}
