// The register's table of houses.
import fields
import icons { Icon }
import extra/data_table { DataTable }
import ../../src/houses { ShownHouse }
import ../../src/survey { ShownWall }
import ./house_forms { HouseEditor, NewHouse }
import ./progress { Progress, Stage, stage_title }

pub data HouseRow { id: Text, name: Text, landmark: Text, stage: Stage, inspected: Text }

pub HouseRow is fields.Fields

fn HouseRow.new(house: ShownHouse, walls: [ShownWall]) -> HouseRow {
  seen = Progress.of_house(walls, house.id)
  HouseRow {
    id: house.id,
    name: house.name,
    landmark: house.details.landmark,
    stage: seen.stage(),
    inspected: "{seen.inspected} of {seen.faces}",
  }
}

fn columns(may_edit: Bool) -> List<data_table.Column> {
  var shown: List<data_table.Column> = [
    data_table.column("name", "House"),
    data_table.column("landmark", "How to find it", cell_class: "wrap"),
    data_table.column("stage", "Survey", filter: true),
    data_table.column("inspected", "Faces inspected", sortable: false, searchable: false),
  ]

  if may_edit { shown.push(data_table.actions_column("Change")) }
  shown
}

pub view HouseTable(
  quarter_id: Text,
  all_houses: List<ShownHouse>,
  walls: List<ShownWall>,
  may_edit: Bool,
) {
  live rows = all_houses.map(house => HouseRow(house, walls))
  live table = data_table.table(@rows, row => row.id, columns(may_edit))
  var is_adding = false
  var edited_id = ""

  <DataTable table={@table} label="Houses" empty="No houses are listed yet.">
    view buttons() {
      if may_edit {
        <button class="primary" on.click={@is_adding = true}>
          <Icon name={icons.plus}/>"Add a house"
        </button>
      }
    }
    view cell(row, field) {
      match field {
        "name" => <a href="/quarters/{quarter_id}/visits/{row.id}">{row.name}</a>
        "stage" => <span
          class="status"
          class.success={row.stage is :surveyed}
          class.warning={row.stage is :partly_surveyed}
        >
          {stage_title(row.stage)}
        </span>
        "actions" => <button
          class="ghost icon"
          aria-label="Change {row.name}"
          on.click={@edited_id = row.id}
        >
          <Icon name={icons.pencil}/>
        </button>
        else => "{@table.cell_text(row, field)}"
      }
    }
  </DataTable>
  if @is_adding {
    <NewHouse quarter_id={quarter_id} others={all_houses} on.close={@is_adding = false}/>
  }
  for house in all_houses if house.id == @edited_id {
    <HouseEditor
      house={house}
      others={all_houses.filter(other => other.id != house.id)}
      on.close={@edited_id = ""}
    />
  }
}
