// The words that are laid over the picture.
import shading { vec2 }
import ./lab
import ./picture/chart
import ./picture/layout { bracket_y, chart_floor, scene, slab_size }

pub view Labels() {
  live mark = lab.world.mark
  live purity = lab.world.purity

  <div class="labels">
    if @mark is some(piece) {
      <Label class="mark" x={F32(piece.from + piece.to) / 2} y={bracket_y}>
        "Keep {piece.millimeters()} mm"
      </Label>
    } else {
      <Label class="mark unmet" x={slab_size.x / 2} y={bracket_y}>
        "Nothing is pure enough yet"
      </Label>
    }
    <Label class="limit" x={-6} y={chart.level_of(F32(@purity.limit))}>{@purity.title}</Label>
    <Label class="caption" x={slab_size.x / 2} y={chart_floor + 1.8}>
      "Specks along the slab, on a log scale"
    </Label>
  </div>
}

// Centers its words on a place in the scene.
view Label(x: F32, y: F32, children: view(), ...div) {
  percent = (vec2(x, y) - scene.top_left) / scene.size * 100
  <div style.left="{percent.x}%" style.top="{percent.y}%" ...>children()</div>
}
