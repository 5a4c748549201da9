// One wall, with its two faces side by side.
import ../../share/findings { describe }
import ../../share/verdicts { Verdict }
import ../../src/sheets { FaceSheet }
import ../../src/survey { ShownWall }
import ./badges { RepairedBadge, VerdictBadge }
import ./comparison { Account }
import ./drawing { FaceDrawing }
import ./report_card { CarriedNote, KeptNote, ReportCard }
import ./shell { QuarterShell }

view WallScreen(
  quarter_id: Text,
  wall_id: Text,
) at "/quarters/{quarter_id}/walls/{wall_id}" in QuarterShell {
  live sheet = await Server.sheets.of_wall(wall_id)
  live wall = @sheet.near.wall

  <title>{@wall.name}</title>
  <header>
    <hgroup>
      <h1>{@wall.name}</h1>
      <p>
        if @wall.lane is none { "A shared wall" } else { "A lane wall" }
      </p>
    </hgroup>
  </header>
  <Summary wall={@wall}/>
  <div class="columns">
    <FaceColumn sheet={@sheet.near}/>
    <FaceColumn sheet={@sheet.far}/>
  </div>
  if not @sheet.earlier.is_empty() { <History earlier={@sheet.earlier}/> }
}

view Summary(wall: ShownWall) {
  <div class="summary stack verdict-{wall.verdict.name}">
    <div class="row">
      <VerdictBadge verdict={wall.verdict}/>
      <RepairedBadge at={wall.repaired_at}/>
      if wall.worry > 0 { <span class="muted">"Worry {wall.worry}"</span> }
    </div>
    <p>{explanation(wall.verdict)}</p>
    for remark in remarks(wall) { <p><strong>{remark}</strong></p> }
  </div>
}

table explanation(verdict: Verdict) -> Str {
  :both_sides => "Damage was seen from both sides. Such walls are repaired first."
  :half_told  => "Damage was seen from one side, and nobody has looked at the other yet."
  :one_side   => "Both faces were inspected, and the damage shows on only one."
  :half_seen  => "One face is free of damage. The wall can't be called sound until the other is seen."
  :unseen     => "Nobody has inspected this wall in this year's survey."
  :sound      => "Both faces were inspected, and found free of damage."
}

fn remarks(wall: ShownWall) -> List<Text> {
  if wall.near.awaits_choice or wall.far.awaits_choice {
    return [
      "The head mason has duplicates to choose between. Until then, the worst of them counts.",
    ]
  }

  near = Account { label: wall.near.label, found: wall.near.findings else return [] }
  far = Account { label: wall.far.label, found: wall.far.findings else return [] }
  comparison.compare(near, far)
}

view FaceColumn(sheet: FaceSheet) {
  <section class="stack">
    <h2>"Seen from {sheet.face.label}"</h2>
    <div class="picture"><FaceDrawing face={sheet.face.findings}/></div>
    for report in sheet.reports { <ReportCard report={report}/> }
    <KeptNote kept={sheet.kept}/>
    if sheet.reports.is_empty() {
      <p class="muted">"Nobody has inspected this face this year."</p>
    }
    <CarriedNote face={sheet.due}/>
    <a href="/quarters/{sheet.wall.quarter_id}/visits/{sheet.face.house_id}">
      "Open this house's sheet"
    </a>
  </section>
}

view History(earlier: List<ShownWall>) {
  <section>
    <h2>"Earlier years"</h2>
    <ul class="list">
      for wall in earlier key wall.near.id.year {
        <li>
          <div>
            <b>"{wall.near.id.year}"</b>
            <small>"From {wall.near.label}: {describe(wall.near.findings)}"</small>
            <small>"From {wall.far.label}: {describe(wall.far.findings)}"</small>
          </div>
          <RepairedBadge at={wall.repaired_at}/>
          <VerdictBadge verdict={wall.verdict}/>
        </li>
      }
    </ul>
  </section>
}
