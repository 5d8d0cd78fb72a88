// The words that are laid over the picture.
import shading { vec2 }
import ./cells { columns, millimeters_per_column }
import ./lab
import ./picture/chart
import ./picture/gems
import ./picture/layout { bracket_y, chart_floor, rail_y, scene, shelf_y, slab_size, slot_x }
import ./shelf { slot_count }

pub view Labels() {
  live purity = lab.world.purity
  live hand = lab.world.rail.hand

  <div class="labels">
    <Label class="keys aim" x={@hand} y={rail_y + 3.5} aria-hidden="true">"▼"</Label>
    <Label class="keys hint" x={slab_size.x / 2} y={slab_size.y + 3}>
      "← and → move along the rail. Space takes a ring, or lets it go."
    </Label>
    if lab.world.is_in_chucks() { <BracketLabel/> }
    <Label class="limit" x={-1.5} y={chart.level_of(F32(@purity.limit))}>{@purity.title}</Label>
    <ChartScale/>
    <ShelfLabels/>
  </div>
}

view BracketLabel() {
  live piece = lab.bracket.piece
  live middle = @piece.map(piece => F32(piece.from + piece.to) / 2) else slab_size.x / 2

  <Label
    class="mark"
    class.unmet={@piece is none}
    data-alone={lab.bracket.alone?.name}
    style.--middle={@middle}
    x={@middle}
    y={bracket_y}
  >
    {lab.bracket.label()}
  </Label>
}

view ChartScale() {
  for count in [0, 10, 100] {
    <Label class="count" x={slab_size.x + 2} y={chart.level_of(F32(count))}>"{count}"</Label>
  }
  for cut in [0, columns] {
    <Label class="caption end-mark" x={F32(cut)} y={chart_floor + 0.9}>
      "{cut * millimeters_per_column} mm"
    </Label>
  }
  <Label class="caption" x={slab_size.x / 2} y={chart_floor + 0.9}>
    "Specks in each {millimeters_per_column} mm, on a log scale"
  </Label>
}

view ShelfLabels() {
  live stock = lab.world.shelf
  live shift = gems.shift(lab.world)

  if @stock.recent.is_empty() {
    <Label class="caption" x={slab_size.x / 2} y={shelf_y + 1.6}>
      "The pieces that you keep go on this shelf"
    </Label>
  }
  for slot, kept in @stock.recent key slot {
    if F32(slot) + @shift > F32(slot_count - 1) { continue }
    <Label class="kept" x={slot_x(F32(slot) + @shift)} y={shelf_y + 1.3}>
      <b>"{kept.piece.millimeters()} mm"</b>
      if @stock.record(kept.purity) == kept.piece.millimeters() { <em>" best"</em> }
      <div>
        {kept.purity.title}
        <span class="wide-only">" in {kept.passes.with_noun("pass", "passes")}"</span>
      </div>
    </Label>
  }
}

// Puts its words at a place in the scene.
view Label(x: F32, y: F32, children: view(), ...div) {
  percent = (vec2(x, y) - scene.top_left) / scene.size * 100
  <div style.left="{percent.x}%" style.top="{percent.y}%" ...>children()</div>
}
