// Ways of placing the attenuators, side by side.
import fields
import extra/data_table
import ../rules/ways { Way }
import ../rules/units
import ../workbench
import ./words

// `position` is that of the row's way in the list that the table was given.
data Row { position: Size, decibels: Text, extra: Int, limit: Text, noise: F64 }
Row is fields.Fields

pub view WaysTable(ways: [Way], on.pick: Way) {
  // At its narrowest, the panel holds a table of five plates, or of six with less padding.
  live is_tight = workbench.line.reach() == 6
  live padding = if @is_tight { 12 } else { 24 }
  live decibels_width: data_table.Width = 24 + 29 * max(workbench.line.reach(), 5)
  live extra_label = if workbench.counts_sets { "Extra sets" } else { "Extra" }
  live columns = [
    data_table.column(
      "decibels",
      "dB, warmest plate first",
      sortable: false,
      width: @decibels_width,
    ),
    data_table.column("extra", @extra_label, width: 56 + @padding),
    data_table.column("limit", "Runs out first", sortable: false, cell_class: "wrap"),
    data_table.column("noise", "Noise", width: 68 + @padding),
    data_table.actions_column("Use", width: 44 + @padding),
  ]
  live rows = List.filled_by(ways.size, position => Row {
    position,
    decibels: words.decibels_by_plate(ways[position].attenuation),
    extra: ways[position].rank(),
    limit: limit(ways[position]),
    noise: ways[position].noise,
  })

  live table =
    data_table.table(@rows, row => row.decibels, @columns, default_sort: "noise", is_paged: false)

  <data_table.Table
    table={@table}
    label="Ways"
    class="ways"
    class.tight={@is_tight}
    class.in-pane={workbench.line.reach() > 6}
    style.max-height="22rem"
  >
    view cell(row, field) {
      way = ways.get(row.position) else return
      match field {
        "decibels" => <DecibelsByPlate way={way}/>
        "extra" => "{words.spare(way.headroom)}"
        "limit" => <span class.danger={way.rank() < 0}>{row.limit}</span>
        "noise" => "{units.number(row.noise)}"
        else => if way.attenuation == workbench.line.attenuation() {
          <span class="badge now">"Now"</span>
        } else {
          <button class="small" aria-label="Use {row.decibels}" on.click={on.pick(way)}>
            "Use"
          </button>
        }
      }
    }
  </data_table.Table>
}

view DecibelsByPlate(way: Way) {
  <span class="by-plate">
    for plate, decibels in way.attenuation key plate {
      <span class.mounted={decibels > 0} data-tip={workbench.fridge.plates.get(plate)?.name}>
        "{words.decibels(decibels)} "
      </span>
    }
  </span>
}

fn limit(way: Way) -> Text {
  match way.headroom {
    :overloaded(plates) => "{words.plate_names(workbench.fridge, plates)}, overloaded"
    :fits(_, plates) => words.plate_names(workbench.fridge, plates)
    :unlimited => "None"
  }
}
