// Plots one impurity's C/C₀ along the slab, with the textbook's curve for a reading that has a k.
import ../impurity { Kind }
import ../textbook {
  Coefficient, Slices, concentration, curve, middle_of, millimeters_per_slice, slice_count,
}
import ./notebook { Entry }
import ./wording

const slab_length = slice_count * millimeters_per_slice

// These are in the drawing's units. The scale runs from one speck in a slice to all of them, which
// is from 0.006 to 12, and zero has a row of its own below that.
const left = 56.0
const right = 344.0
const top = 8.0
const bottom = 184.0
const zero_y = 204.0
const floor_y = 214.0
const least = 0.005
const most = 15.0

const levels = [(0.01, "0.01"), (0.1, "0.1"), (1.0, "1"), (10.0, "10")]

fn x_of(millimeters: F64) -> F64 { left + (right - left) * millimeters / F64(slab_length) }

fn y_of(ratio: F64) -> F64 {
  if ratio == 0.0 { return zero_y }
  bottom - (bottom - top) * (ratio / least).ln() / (most / least).ln()
}

fn point(millimeters: F64, ratio: F64) -> Text {
  "{x_of(millimeters).to_fixed(1)} {y_of(ratio).to_fixed(1)}"
}

// The line breaks at a count of zero, which isn't on the scale.
fn profile_path(counts: Slices, kind: Kind) -> Text {
  var path = ""
  for slice, count in counts {
    if count == 0 { continue }
    path.add(if slice > 0 and counts[slice - 1] > 0 { "L" } else { "M" })
    path.add(point(middle_of(slice), concentration(count, kind)))
  }

  path
}

// The formula doesn't hold for the last band, which freezes where it stands.
fn curve_path(k: Coefficient, band: Int) -> Text {
  var points = List<Text>()
  for x in 0..=slab_length - band { points.push(point(F64(x), curve(k, band, F64(x)))) }
  "M{points.join("L")}"
}

pub view Plot(entries: [Entry], kind: Kind) {
  <figure class="plot">
    <svg
      viewBox="0 0 360 250"
      role="img"
      aria-label="{kind.title}'s C/C₀ against the distance from the left end. The key has the counts."
    >
      <Axes/>
      for index, entry in entries { <Series index={index} entry={entry} kind={kind}/> }
    </svg>
    <figcaption>
      <ul class="key">
        for index, entry in entries { <KeyEntry index={index} entry={entry} kind={kind}/> }
      </ul>
    </figcaption>
  </figure>
}

view Axes() {
  <g class="axes">
    for i, (ratio, label) in levels key i {
      <line x1={left} x2={right} y1={y_of(ratio)} y2={y_of(ratio)}/>
      <text class="level" x={left - 6.0} y={y_of(ratio)}>{label}</text>
    }
    <line x1={left} x2={right} y1={zero_y} y2={zero_y}/>
    <text class="level" x={left - 6.0} y={zero_y}>"0"</text>
    for mm in 0..=slab_length by 40 {
      <line class="edge" x1={x_of(F64(mm))} x2={x_of(F64(mm))} y1={floor_y} y2={floor_y + 4.0}/>
      <text class="distance" x={x_of(F64(mm))} y={floor_y + 12.0}>"{mm}"</text>
    }
    <path class="edge" d="M{left} {top}V{bottom}m-4 4l8 -3m-8 8l8 -3m-4 4V{floor_y}H{right}"/>
    <text x={(left + right) / 2.0} y={floor_y + 28.0}>"mm from the left end"</text>
    <text transform="translate(9 {(top + bottom) / 2.0}) rotate(-90)">"C/C₀, on a log scale"</text>
  </g>
}

view Series(index: Int, entry: Entry, kind: Kind) {
  live counts = entry.reading.slices(kind)

  <g class="series-{index}">
    if entry.reading.fit(kind) is :found(k, band) { <path class="curve" d={curve_path(k, band)}/> }
    <path class="profile" d={profile_path(@counts, kind)}/>
    for slice, count in @counts key slice {
      ratio = concentration(count, kind)
      <g class="point" transform="translate({point(middle_of(slice), ratio)})">
        <title>"C/C₀ is {ratio.to_fixed(3)} at {middle_of(slice).to_fixed(0)} mm"</title>
        <path d={marker(index)}/>
      </g>
    }
  </g>
}

// A circle, a square and a triangle, so that nothing rests on color alone.
table marker(index: Int) -> Str {
  0    => "M-3 0a3 3 0 0 0 6 0a3 3 0 0 0 -6 0"
  1    => "M-3 -3h6v6h-6z"
  else => "M0 -4l4 7h-8z"
}

view KeyEntry(index: Int, entry: Entry, kind: Kind) {
  live reading = entry.reading

  <li class="series-{index}">
    <svg viewBox="-12 -6 24 12" aria-hidden="true"><path d="M-12 0h24{marker(index)}"/></svg>
    <b>
      "Slab {entry.slab}, {@reading.passes} passes, Motor {wording.motor(@reading)}, Band {wording.band(@reading)}"
    </b>
    if @reading.fit(kind) is :found(_, _) {
      <svg viewBox="-12 -6 24 12" aria-hidden="true"><path class="curve" d="M-12 0h24"/></svg>
    }
    <span>{wording.fit(@reading.fit(kind))}</span>
    <small>"In each 20 mm: {@reading.slices(kind).map(count => "{count}").join(", ")}"</small>
  </li>
}
