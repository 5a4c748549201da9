// The houses that are still to be visited, with the most useful first.
import ../../src/errands { ShownErrand }
import ../../src/visits { Visit }
import ./errand_buttons { ErrandButtons }
import ./no_signal { NoSignal, NothingYet }
import ./outbox
import ./phone_copy
import ./rank { Rank }
import ./refusal
import ./round
import ./shell { QuarterShell }
import ./signal
import ./visit_reason { VisitReason }

view VisitsScreen(quarter_id: Text) at "/quarters/{quarter_id}/visits" in QuarterShell {
  live fresh = Server.visits.next(quarter_id)
  live fresh_errands = Server.errands.today(quarter_id)
  live copied = phone_copy.all.get(quarter_id)
  live has_work = outbox.all.has_work_in(quarter_id)
  live is_from_copy = @copied is not none and (signal.is_lost or @has_work or @fresh is none)
  live listed = if @is_from_copy {
    @copied.map(it => round.to_visit(it.contents, outbox.all))
  } else {
    @fresh
  }

  live copied_errands = @copied.map(it => it.errands_at(signal.checked_at)) else []
  live today = if signal.is_lost { @copied_errands } else { @fresh_errands else @copied_errands }

  task refresh_copy {
    restart on @fresh, @fresh_errands

    if @fresh is not none { phone_copy.refresh(quarter_id) }
  }

  <title>"Where to go next"</title>
  if @listed is some(found) {
    <NoSignal quarter_id={quarter_id}/>
    <VisitList quarter_id={quarter_id} listed={found} today={@today}/>
  } else {
    <NothingYet refused={refusal.of(@fresh.failure)}/>
  }
}

view VisitList(quarter_id: Str, listed: List<Visit>, today: List<ShownErrand>) {
  <header>
    <hgroup>
      <h1>"Where to go next"</h1>
      <p>
        "A report of damage is half-told until someone sees the wall's other face. The house that would complete the most worrying ones comes first."
      </p>
    </hgroup>
  </header>
  if listed.is_empty() {
    <p class="empty">"No listed wall has a face left to inspect."</p>
  }
  <ol class="visits">
    for i, visit in listed key visit.house.id {
      <VisitRow quarter_id={quarter_id} rank={i + 1} visit={visit} today={today}/>
    }
  </ol>
}

view VisitRow(quarter_id: Str, rank: Int, visit: Visit, today: List<ShownErrand>) {
  house = visit.house

  <li class="visit" class.best={rank == 1 and visit.worry > 0}>
    <div class="heading">
      <Rank place={rank} words="to visit"/>
      <h2>{house.name}</h2>
      <p>{house.details.landmark}</p>
      <p class="muted left">
        if visit.is_begun { "Partly surveyed" } else { "Not visited" }
        " · {visit.faces_left.with_noun("face", "faces")} to inspect"
      </p>
    </div>
    <div class="stack"><VisitReason visit={visit}/></div>
    <div class="stack buttons">
      <a
        class="button"
        class.primary={rank == 1}
        href="/quarters/{quarter_id}/visits/{house.id}"
        aria-label="Survey {house.name}"
      >
        "Survey this house"
      </a>
      <ErrandButtons house={house} today={today}/>
    </div>
  </li>
}
