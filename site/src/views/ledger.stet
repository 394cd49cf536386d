// Every source's heat on every plate, in figures.
import fields
import extra/data_table
import ../rules/heat { Femtowatts }
import ../rules/loads { Cause, PlateLoad, Source }
import ../rules/units
import ../workbench
import ./words

// `figures` has one for each plate.
data Row {
  id: Text,
  title: Text,
  figures: List<Text>,
  is_sum: Bool = false,
  is_guess: Bool = false,
}

Row is fields.Fields

// Twelve kinds of line make 52 rows. Only a paged table fits its columns to their text.
const one_page = data_table.Query { page_size: 100 }

pub view Ledger() {
  live plates = workbench.fridge.plates
  live columns = [data_table.column("title", "Source", sortable: false, cell_class: "wrap")]
    + List.filled_by(
      @plates.size,
      at => data_table.column("{at}", @plates[at].name, numeric: true, has_data: false),
    )
  live rows = source_rows() + sum_rows(workbench.plate_loads)
  live table = data_table.table(@rows, row => row.id, @columns, one_page)

  <section class="stack ledger">
    <h2>"Where the heat comes from"</h2>
    <data_table.Table table={@table} label="Heat by source" cards={false} class="pin-first">
      view cell(row, field) {
        <span class.total-row={row.is_sum} class.warning={row.is_guess}>
          if field.to_int() is some(plate) { {row.figures.get(plate) else ""} } else { {row.title} }
        </span>
      }
    </data_table.Table>
  </section>
}

fn source_rows() -> List<Row> {
  var sources = List<Source>()
  for kind in 0..workbench.fridge.lines.size {
    sources.extend(Cause.all.map(cause => Source.line(kind, cause)))
  }

  sources.push(:other)

  sources
    .filter(source => workbench.plate_loads.any(plate => plate.from(source) > 0))
    .map(source => Row {
      id: "{source}",
      title: words.source_name(workbench.fridge, source),
      figures: workbench.plate_loads.map(plate => figure(plate.from(source))),
      is_guess: source is :line(_, :extended),
    })
}

fn sum_rows(plates: [PlateLoad]) -> List<Row> {
  [
    sum_row("Total load", plates.map(plate => units.watts(plate.total()))),
    sum_row("Capacity", plates.map(plate => units.watts(plate.capacity))),
    sum_row(
      "One more {words.batch_name(workbench.fridge, workbench.batch)}",
      plates.map(plate => figure(plate.budget(workbench.batch).per_batch)),
    ),
  ]
}

fn sum_row(title: Str, figures: [Text]) -> Row { Row { id: title, title, figures, is_sum: true } }

fn figure(amount: Femtowatts) -> Text {
  if amount == 0 { "–" } else { units.watts(amount) }
}
