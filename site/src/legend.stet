// Counts each impurity afresh, so that anyone can see that none is lost.
import ./impurity { Kind }
import ./lab

table habit(kind: Kind) -> Str {
  :copper  => "Strongly prefers the melt"
  :gallium => "Mildly prefers the melt"
  :boron   => "Prefers the solid"
}

pub view Legend() {
  live passes = lab.world.furnace.passes_in_tenths()
  live bench_time = lab.world.furnace.bench_time()

  <div class="legend">
    <div class="tally">
      <span class="passes">"{@passes} passes"</span>
      <small class="bench-time">"{@bench_time} s bench time"</small>
    </div>
    for kind in Kind.all { <Entry kind={kind}/> }
  </div>
}

view Entry(kind: Kind) {
  live total = lab.world.furnace.slab.specks.count(speck => speck.kind == kind)
  live in_piece = lab.bracket.count(lab.world, kind)

  <button
    class="plain entry {kind.name}"
    aria-pressed={lab.spotlight == kind}
    data-tip="{habit(kind)}. Press to see it alone, with its longest piece."
    on.click={lab.toggle_spotlight(kind)}
  >
    <span class="dot"></span>
    <b>"{kind.title} {@total.with_commas()}"</b>
    <small>
      if @in_piece is some(count) { "{count.with_commas()} in the piece" } else { "no piece yet" }
    </small>
  </button>
}
