// A quarter at a glance.
import extra/zoomable { Zoomable }
import ../../src/account
import ../../src/errands { ShownErrand }
import ../../src/houses
import ../../src/quarters
import ../../src/repairs { ListedRepair }
import ../../src/survey { ShownWall }
import ../../src/visits { Visit }
import ./badges { CarriedLabel, VerdictBadge }
import ./errand_buttons { ErrandButtons }
import ./phone_copy
import ./plan { Legend, Plan }
import ./progress { Progress }
import ./quarter_forms { Countdown, NextSurvey, QuarterMenu }
import ./severe_warning { SevereWarning }
import ./shell { QuarterShell }
import ./visit_reason { VisitReason }

view OverviewScreen(quarter_id: Text) at "/quarters/{quarter_id}" in QuarterShell {
  live me = await Server.account.me()
  live quarter = await Server.quarters.one(quarter_id)
  live all_houses = await Server.houses.list(quarter_id)
  live walls = await Server.survey.walls(quarter_id)
  live to_visit = await Server.visits.next(quarter_id)
  live today = await Server.errands.today(quarter_id)
  live to_repair = await Server.repairs.list(quarter_id)
  live best = @to_visit.first_where(visit => is_free(visit.house.id, @today))

  task refresh_copy {
    restart on @walls, @today

    phone_copy.refresh(quarter_id)
  }

  <title>{@quarter.details.name}</title>
  <header>
    <hgroup>
      <h1>{@quarter.details.name}</h1>
      <p><Countdown quarter={@quarter}/></p>
    </hgroup>
    if @me.is_head_mason { <QuarterMenu quarter={@quarter}/> }
  </header>
  <SevereWarning listed={@to_repair}/>
  if @me.is_head_mason and @quarter.days_left <= 0 { <NextSurvey quarter={@quarter}/> }
  if @walls.is_empty() {
    <div class="empty">
      <p>"The survey can begin once the head mason has listed the houses and their walls."</p>
      <a class="button primary" href="/quarters/{quarter_id}/register">"Open the register"</a>
    </div>
  } else {
    <Figures walls={@walls}/>
    <div class="overview">
      <section class="stack">
        <h2>"Plan of the quarter"</h2>
        <Zoomable label="Plan of the quarter">
          <Plan
            quarter_id={quarter_id}
            next_id={@best?.house.id}
            all_houses={@all_houses}
            walls={@walls}
          />
        </Zoomable>
        <Legend all_houses={@all_houses} walls={@walls}/>
      </section>
      <div class="advice">
        <NextVisit
          quarter_id={quarter_id}
          best={@best}
          are_any_left={not @to_visit.is_empty()}
          today={@today}
        />
        <FirstRepairs quarter_id={quarter_id} listed={@to_repair}/>
      </div>
    </div>
  }
}

// Whether it's worth this person's while to knock there today.
fn is_free(house_id: Str, today: [ShownErrand]) -> Bool {
  errand = today.first_where(it => it.house_id == house_id) else return true
  errand.status is :going and errand.is_mine
}

view Figures(walls: List<ShownWall>) {
  seen = Progress.of_walls(walls)

  <dl class="stats">
    <div><dt>"Faces inspected"</dt><dd>"{seen.inspected} of {seen.faces}"</dd></div>
    <div>
      <dt>"Damaged on both sides"</dt><dd>"{walls.count(wall => wall.verdict is :both_sides)}"</dd>
    </div>
    <div>
      <dt>"Half-told reports"</dt><dd>"{walls.count(wall => wall.verdict is :half_told)}"</dd>
    </div>
    <div>
      <dt>"Walls found sound"</dt>
      <dd>"{walls.count(wall => wall.verdict is :sound)} of {walls.size}"</dd>
    </div>
  </dl>
}

view NextVisit(quarter_id: Str, best: Visit?, are_any_left: Bool, today: List<ShownErrand>) {
  <section class="next-visit card stack">
    <h2>"Visit next"</h2>
    if best is some(visit) {
      <hgroup><h3>{visit.house.name}</h3><p>{visit.house.details.landmark}</p></hgroup>
      <VisitReason visit={visit}/>
      <a class="button primary" href="/quarters/{quarter_id}/visits/{visit.house.id}">
        "Survey this house"
      </a>
      <ErrandButtons house={visit.house} today={today}/>
    } else if are_any_left {
      <p class="muted">
        "No house is left for today. At each one still to survey, nobody was home or someone else is going."
      </p>
    } else {
      <p class="muted">"Every face has been inspected."</p>
    }
  </section>
}

view FirstRepairs(quarter_id: Str, listed: List<ListedRepair>) {
  waiting = listed.filter(it => it.wall.repaired_at is none)

  <section class="stack">
    <h2>"Repair first"</h2>
    if waiting.is_empty() {
      <p class="muted">"No wall is waiting for a repair."</p>
    } else {
      <ol class="list">
        for repair in waiting[..min(waiting.size, 4)] key repair.wall.id {
          ListedRepair { wall, due, .. } = repair
          <li>
            <div>
              <a href="/quarters/{quarter_id}/walls/{wall.id}">{wall.name}</a>
              <CarriedLabel faces={[due.near, due.far]}/>
            </div>
            <VerdictBadge verdict={wall.verdict}/>
          </li>
        }
      </ol>
      <a href="/quarters/{quarter_id}/repairs">"See the whole list"</a>
    }
  </section>
}
