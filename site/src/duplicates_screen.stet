// Where the head mason chooses between reports on the same face. Surveyors can only look.
import calls
import ../../src/account
import ../../src/duplicates { Duplicate }
import ./drawing { FaceDrawing }
import ./report_card { KeptNote, ReportCard }
import ./shell { QuarterShell }

view DuplicatesScreen(quarter_id: Text) at "/quarters/{quarter_id}/duplicates" in QuarterShell {
  live me = await Server.account.me()
  live listed = await Server.duplicates.list(quarter_id)

  <title>"Duplicates"</title>
  <header>
    <hgroup>
      <h1>"Duplicates"</h1>
      <p>
        "When two people report on one face, the head mason chooses which report counts. Until then, the worst of each kind of damage does."
      </p>
    </hgroup>
  </header>
  if @listed.is_empty() { <p class="empty">"No face has been reported on twice."</p> }
  for duplicate in @listed.sorted_by(it => it.chosen_by is not none)
      key "{duplicate.sheet.wall.id} {duplicate.dispute.face.side.name}" {
    <DuplicateSection duplicate={duplicate} may_choose={@me.is_head_mason}/>
  }
}

view DuplicateSection(duplicate: Duplicate, may_choose: Bool) {
  live decision = calls.deciding_on(duplicate.dispute)
  live wall = duplicate.sheet.wall

  <section class="stack">
    <header>
      <hgroup>
        <h2><a href="/quarters/{@wall.quarter_id}/walls/{@wall.id}">{@wall.name}</a></h2>
        <p>"Seen from {duplicate.sheet.face.label}"</p>
      </hgroup>
      if duplicate.chosen_by is some(name) {
        <span class="status success">"Settled by {name}"</span>
      } else {
        <span class="status warning">"Waiting for the head mason"</span>
      }
    </header>
    <KeptNote kept={duplicate.sheet.kept}/>
    <div class="candidates">
      for report in duplicate.sheet.reports {
        <div class="candidate">
          <div class="picture"><FaceDrawing face={report.observation.findings}/></div>
          <ReportCard report={report}>
            if may_choose and report.standing is not :chosen {
              <button
                aria-label="Keep {report.author}'s report"
                on.click={await Server.duplicates.choose(@decision.seen, report.id)}
              >
                "Keep this report"
              </button>
            }
          </ReportCard>
        </div>
      }
    </div>
  </section>
}
