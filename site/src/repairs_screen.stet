// The repair list, to work from on a screen or on paper.
import calls
import icons { Icon }
import ../../share/due { DueFace }
import ../../src/account
import ../../src/quarters
import ../../src/repairs { ListedRepair }
import ../../src/survey { ShownFace }
import ./badges { FindingsList, RepairedBadge, VerdictBadge }
import ./drawing { FaceDrawing }
import ./rank { Rank }
import ./severe_warning { SevereWarning }
import ./shell { QuarterShell }

view RepairsScreen(quarter_id: Text) at "/quarters/{quarter_id}/repairs" in QuarterShell {
  live me = await Server.account.me()
  live quarter = await Server.quarters.one(quarter_id)
  live listed = await Server.repairs.list(quarter_id)
  live done = @listed.count(it => it.job.repaired_at is not none)

  <title>"Repair list"</title>
  <header>
    <hgroup>
      <h1>"Repair list for {@quarter.details.name}"</h1>
      <p>"Damage seen on both sides comes first, and then the most worrying."</p>
    </hgroup>
    if not @listed.is_empty() {
      <div class="row screen-only">
        <a class="button ghost" href="/repair-lists/{quarter_id}" download="repairs.csv">
          <Icon name={icons.download}/>"Spreadsheet"
        </a>
        <button on.click={Window.print()}><Icon name={icons.printer}/>"Print"</button>
      </div>
    }
  </header>
  <SevereWarning listed={@listed}/>
  if @listed.is_empty() {
    <p class="empty">"No damage has been reported in this year's survey."</p>
  } else {
    <label>
      "{@done} of {@listed.size.with_noun("wall", "walls")} repaired"
      <progress value={@done} max={@listed.size}></progress>
    </label>
    <ol class="repairs">
      for i, repair in @listed key repair.wall.id {
        <RepairRow rank={i + 1} repair={repair} may_mark={@me.is_head_mason}/>
      }
    </ol>
    <p class="muted">
      "Worry adds up both faces: 1 for each slight finding, 4 for a serious one and 16 for a severe one."
    </p>
  }
}

view RepairRow(rank: Int, repair: ListedRepair, may_mark: Bool) {
  live decision = calls.deciding_on(repair.job)
  live wall = repair.wall
  live is_done = repair.job.repaired_at is not none

  <li class="repair verdict-{@wall.verdict.name}" class.done={@is_done}>
    <div class="heading stack">
      <Rank place={rank} words="on the list"/>
      <h2><a href="/quarters/{@wall.quarter_id}/walls/{@wall.id}">{@wall.name}</a></h2>
      <div class="row">
        <VerdictBadge verdict={@wall.verdict}/>
        <span class="muted worry">"Worry {repair.due.worry()}"</span>
      </div>
      <RepairedBadge at={repair.job.repaired_at}/>
    </div>
    <FaceSummary face={@wall.near} due={repair.due.near}/>
    <FaceSummary face={@wall.far} due={repair.due.far}/>
    if may_mark {
      verb = if @is_done { "Not repaired" } else { "Mark repaired" }
      <button
        class="screen-only"
        aria-label="{verb}: {@wall.name}"
        on.click={await Server.repairs.set_done(@decision.seen, not @is_done)}
      >
        {verb}
      </button>
    }
  </li>
}

view FaceSummary(face: ShownFace, due: DueFace) {
  <div class="face-summary">
    <FaceDrawing face={due.findings}/>
    <div>
      <b>"From {face.label}"</b>
      <FindingsList face={due.findings}/>
      if due.carried_from is some(year) {
        <span class="badge warning">"Carried from {year}"</span>
      }
      if face.awaits_choice { <span class="badge warning">"Duplicates to settle"</span> }
    </div>
  </div>
}
