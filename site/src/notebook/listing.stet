// The table of readings, newest first.
import fields
import extra/data_table
import ../assay { Purity }
import ./desk
import ./notebook { Entry }
import ./wording

data Row is fields.Fields {
  id: Int,
  slab: Text,
  passes: Text,
  bench_time: Text,
  motor: Text,
  band: Text,
  fair: Text,
  fine: Text,
  superb: Text,
  by: Text,
  k: Text,
}

// Each has a field of a Row, a heading, and a width in pixels.
const headings: List<(Text, Text, data_table.Width)> = [
  ("slab", "Slab", 108),
  ("passes", "Passes", 68),
  ("bench_time", "Bench time", 92),
  ("motor", "Motor", 84),
  ("band", "Band", 76),
  ("fair", Purity.fair.title, 76),
  ("fine", Purity.fine.title, 76),
  ("superb", Purity.superb.title, 76),
  ("by", "Run by", 84),
  ("k", "k", 200),
]

fn row_of(entry: Entry) -> Row {
  reading = entry.reading
  Row {
    id: entry.id,
    slab: "Slab {entry.slab}",
    passes: "{reading.passes}",
    bench_time: "{reading.bench_time} s",
    motor: wording.motor(reading),
    band: wording.band(reading),
    fair: "{reading.length(:fair)} mm",
    fine: "{reading.length(:fine)} mm",
    superb: "{reading.length(:superb)} mm",
    by: if entry.is_automatic { "Autopilot" } else { "Me" },
    k: match (reading.fit(:copper), reading.fit(:gallium)) {
      (:found(copper, _), :found(gallium, _)) => "Copper {copper}, gallium {gallium}"
      else => wording.fit(reading.fit(:copper))
    },
  }
}

pub view Listing() {
  live rows = desk.entries.reversed().map(row_of)
  live columns = headings.map(
    ((field, label, width)) => data_table.column(
      field,
      label,
      sortable: false,
      width: width,
      cell_class: "wrap",
    )
  )
  live table = data_table.table(@rows, row => "{row.id}", @columns, is_paged: false)

  <p class="muted">
    "Pick up to three readings to plot, or leave it on the newest. The lengths are those of the "
    "longest piece at each purity."
  </p>
  <data_table.Table table={@table} label="Readings" class="readings in-pane">
    view cell(row, field) {
      if field == "slab" {
        <label>
          <input
            type="checkbox"
            aria-label="Plot {row.slab} at {row.bench_time}"
            checked={desk.picked.has(row.id)}
            on.change={desk.toggle_pick(row.id)}
          />
          {row.slab}
        </label>
      } else {
        {@table.cell_text(row, field)}
      }
    }
  </data_table.Table>
}
