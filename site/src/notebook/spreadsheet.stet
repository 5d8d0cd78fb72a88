// The notebook as CSV, with a row for each reading and impurity.
import csv
import ../assay { Purity }
import ../impurity { Kind }
import ../textbook { millimeters_per_slice, slice_count }
import ./notebook { Entry }
import ./wording

pub fn to_csv(entries: [Entry]) -> Text {
  var out = csv.Writer.for_people(',')
  out.write_row(header())
  for entry in entries {
    for kind in Kind.all { out.write_row(row(entry, kind)) }
  }

  out.take_text()
}

fn header() -> List<Text> {
  var cells: List<Text> = ["Slab", "Passes", "Bench time (s)", "Motor (mm/s)", "Band (mm)"]
  for purity in Purity.all { cells.push("Longest at {purity.title} (mm)") }
  cells.extend(["Autopilot", "Impurity", "k", "Why no k"])
  for slice in 0..slice_count {
    cells.push("Count {slice * millimeters_per_slice}-{(slice + 1) * millimeters_per_slice} mm")
  }

  cells
}

fn row(entry: Entry, kind: Kind) -> List<Text> {
  reading = entry.reading
  var cells: List<Text> = ["{entry.slab}", "{reading.passes}", "{reading.bench_time}"]
  cells.extend([wording.motor(reading, unit: ""), wording.band(reading, unit: "")])
  for purity in Purity.all { cells.push("{reading.length(purity)}") }
  cells.extend([if entry.is_automatic { "on" } else { "off" }, kind.title])
  match reading.fit(kind) {
    :found(k, _) => cells.extend(["{k}", ""])
    :missing(why) => cells.extend(["", why.reason])
  }

  for count in reading.slices(kind) { cells.push("{count}") }
  cells
}
