// The table of readings, newest first.
import fields
import extra/data_table
import ../assay { Purity }
import ./desk
import ./notebook { Entry }
import ./wording

data Row is fields.Fields {
  id: Int,
  slab: Text,
  passes: Text,
  bench_time: Text,
  motor: Text,
  band: Text,
  fair: Text,
  fine: Text,
  superb: Text,
  k: Text,
  by: Text,
}

const headings = [
  ("slab", "Slab"),
  ("passes", "Passes"),
  ("bench_time", "Bench time"),
  ("motor", "Motor"),
  ("band", "Band"),
  ("fair", Purity.fair.title),
  ("fine", Purity.fine.title),
  ("superb", Purity.superb.title),
  ("k", "k"),
  ("by", "Run by"),
]

fn row_of(entry: Entry) -> Row {
  reading = entry.reading
  Row {
    id: entry.id,
    slab: "Slab {entry.slab}",
    passes: "{reading.passes}",
    bench_time: "{reading.bench_time} s",
    motor: wording.motor(reading),
    band: wording.band(reading),
    fair: "{reading.length(:fair)} mm",
    fine: "{reading.length(:fine)} mm",
    superb: "{reading.length(:superb)} mm",
    k: match (reading.fit(:copper), reading.fit(:gallium)) {
      (:found(copper, _), :found(gallium, _)) => "Copper {copper}, gallium {gallium}"
      else => wording.fit(reading.fit(:copper))
    },
    by: if entry.is_automatic { "Autopilot" } else { "Me" },
  }
}

pub view Listing() {
  live rows = desk.entries.reversed().map(row_of)
  live columns = headings.map(((field, label)) => data_table.column(field, label, sortable: false))
  live table = data_table.table(@rows, row => "{row.id}", @columns, is_paged: false)

  <p class="muted">"The three lengths are those of the longest piece at each purity."</p>
  <data_table.Table table={@table} label="Readings" class="readings in-pane"/>
}
