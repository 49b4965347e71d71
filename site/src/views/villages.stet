// Every village, with the sites that reach it and whether it has signal.
import fields
import icons { Icon }
import extra/data_table
import ../rules/conditions { condition }
import ../rules/sites { Village, VillageId }
import ../state
import ./village_editor { VillageEditor }

data Row { id: Int, name: Text, people: Int, signal: Text, sites: Text }
Row is fields.Fields

fn row_for(village: Village) -> Row {
  has_signal = state.present.coverage.hours(village.id).has(0)
  serving = state.board.sites.filter(site => site.villages.has(village.id))
  Row {
    id: Int(village.id),
    name: village.name,
    people: village.people,
    signal: if has_signal { "Has signal" } else { "No signal" },
    sites: serving.map(site => site.name).join(", "),
  }
}

pub view Villages() {
  var is_adding = false
  var editing: Village? = none

  live rows = state.board.villages.map(village => row_for(village))
  live columns = [
    data_table.column("name", "Village"),
    data_table.column("people", "People", numeric: true),
    data_table.column("signal", "Signal", filter: true),
    data_table.column("sites", "Served by"),
  ]
  live table = data_table.table(@rows, row => "{row.id}", @columns, default_sort: "name")

  <section class="panel villages" aria-label="Villages">
    <header>
      <p class="hint">"Each village counts once, however many live sites reach it."</p>
      <button on.click={@is_adding = true}><Icon name={icons.plus}/>"Add village"</button>
    </header>
    <data_table.Toolbar table={@table}/>
    <data_table.Table
      table={@table}
      label="All villages"
      empty="No villages have been entered yet."
    >
      view cell(row, field) {
        match field {
          "name" => <button
            class="link"
            aria-label="Edit {row.name}"
            on.click={@editing = state.board.village(VillageId(row.id))}
          >
            {row.name}
          </button>
          "people" => "{row.people.with_commas()}"
          "sites" => <ServingSites village={VillageId(row.id)}/>
          else => "{@table.cell_text(row, field)}"
        }
      }
    </data_table.Table>
    <data_table.Footer table={@table}/>
    if @is_adding or @editing is not none {
      <VillageEditor
        key={@editing?.id}
        village={@editing}
        on.close={(@is_adding, @editing) = (false, none)}
      />
    }
  </section>
}

view ServingSites(village: VillageId) {
  <div class="serving">
    for at, site in state.board.sites {
      if not site.villages.has(village) { continue }
      found = condition(state.present, at)
      <span class="condition" data-condition={found}>
        "{site.name} ({found.label.lower_ascii()})"
      </span>
    }
    if not state.board.sites.any(site => site.villages.has(village)) {
      <span class="hint">"No site"</span>
    }
  </div>
}
