// The register's table of walls.
import fields
import icons { Icon }
import extra/data_table { DataTable, FilterOption }
import widgets/dialog
import ../../share/verdicts { Verdict }
import ../../src/houses { ShownHouse }
import ../../src/survey { ShownWall }
import ../../src/walls
import ./badges { VerdictBadge }
import ./wall_form { NewWall }

pub data WallRow { id: Text, name: Text, kind: Text, verdict: Verdict, worry: Int }

pub WallRow is fields.Fields

fn WallRow.new(wall: ShownWall) -> WallRow {
  ShownWall { id, name, verdict, worry, .. } = wall
  WallRow { id, name, kind: if wall.lane is none { "Shared" } else { "Lane" }, verdict, worry }
}

fn columns(may_edit: Bool) -> List<data_table.Column> {
  verdict_options = Verdict.all.map(it => FilterOption { value: it.name, label: it.title })
  var shown: List<data_table.Column> = [
    data_table.column("name", "Wall between"),
    data_table.column("kind", "Kind", filter: true),
    data_table.column("verdict", "Verdict", options: verdict_options),
    data_table.column("worry", "Worry", searchable: false),
  ]

  if may_edit { shown.push(data_table.actions_column("Remove")) }
  shown
}

pub view WallTable(
  quarter_id: Text,
  all_houses: List<ShownHouse>,
  all_walls: List<ShownWall>,
  may_edit: Bool,
) {
  live rows = all_walls.map(wall => WallRow(wall))
  live table = data_table.table(@rows, row => row.id, columns(may_edit), default_sort: "name")
  var is_adding = false

  <DataTable table={@table} label="Walls" empty="No walls are listed yet.">
    view buttons() {
      if may_edit and not all_houses.is_empty() {
        <button class="primary" on.click={@is_adding = true}>
          <Icon name={icons.plus}/>"Add a wall"
        </button>
      }
    }
    view cell(row, field) {
      match field {
        "name" => <a href="/quarters/{quarter_id}/walls/{row.id}">{row.name}</a>
        "verdict" => <VerdictBadge verdict={row.verdict}/>
        "actions" => if row.verdict is :unseen { <RemoveButton row={row}/> }
        else => "{@table.cell_text(row, field)}"
      }
    }
  </DataTable>
  if @is_adding {
    <NewWall all_houses={all_houses} on.close={@is_adding = false}/>
  }
}

view RemoveButton(row: WallRow) {
  <button
    class="ghost icon"
    aria-label="Remove {row.name}"
    on.click={
      if await dialog.confirm(
        "Remove the wall {row.name}?",
        accept: "Remove wall",
        is_destructive: true,
      ) {
        await Server.walls.remove(row.id)
      }
    }
  >
    <Icon name={icons.trash_2}/>
  </button>
}
