import test_tabs { becomes_true, css, wait }
import ./assay { Purity }
import ./seeds { Seeds }
import ./testing/fixed_seeds { FixedSeeds, usual_seed }
import ./testing/twin { expect_same_piece }
import ./testing/viewer { Viewer, is_clear, is_dark }
import ./testing/worlds { run_for, run_until }

with test_tabs

test "the saw cuts at the mark, the piece lands on the shelf, and a raw slab follows"
    with Seeds = FixedSeeds {} {
  set_time_limit(5m)
  viewer = Viewer()
  viewer.tab.click("Autopilot")
  viewer.tab.click("99.9%")
  wait(4s)
  viewer.tab.click("Send a ring")
  wait(6s)
  viewer.tab.click("Saw it off")
  expect becomes_true(30s, () => viewer.tab.is_disabled("New slab"))
  expect viewer.text(".coach") == "That's the longest piece that is 99.9% pure."
  expect viewer.text(".passes") == "2.0 passes"
  expect viewer.text(".entry b") == "Copper 2,000 | Gallium 1,600 | Boron 300"

  var twin = World(usual_seed)
  twin.choose(:fair)
  run_for(edit twin, 4s)
  twin.send_ring()
  run_for(edit twin, 6s)
  twin.saw()
  run_until(edit twin, it => it.phase != :cooling)
  expect_same_piece(viewer, twin)

  // This purity allows five specks to a millimeter.
  marked = viewer.tab.texts(css(".entry small")).sum(text => text.cut(' ').0.to_int() else 0)
  expect marked <= 5 * viewer.bracketed_length()

  // The blade is halfway down, and sparks are white hot at its tip.
  length = viewer.bracketed_length()
  cut = viewer.place_of(".mark") + F64(length) / 4.0
  viewer.look_after(1500ms)
  expect not is_dark(viewer.color(cut - 1.5, -7.0)) and not is_dark(viewer.color(cut + 1.5, -7.0))
  expect viewer.down(cut + 0.5, 11.0, 16.0)
    .any(color => color.r > 240 and color.g > 220 and color.b > 150)
  expect is_dark(viewer.color(10.0, 57.0))

  // The dirty end has fallen out of the chucks, and the piece hasn't left them yet.
  viewer.look_after(2s)
  expect is_dark(viewer.color(110.0, 4.0)) and not is_dark(viewer.color(110.0, 34.0))
  expect not is_dark(viewer.color(cut - 10.0, 4.0))

  viewer.look_after(3s)
  expect viewer.text(".kept b") == "{length} mm" and viewer.text(".kept em") == "best"
  expect viewer.text(".kept div") == "99.9% in 2 passes"
  expect is_clear(viewer.color(10.0, 57.0)) and is_dark(viewer.color(35.0, 57.0))
  expect viewer.text(".mark") == "Nothing is pure enough yet"
  expect not is_dark(viewer.color(110.0, 12.0))
}

fn expect_nothing_sawn(viewer: Viewer) {
  wait(10s)
  expect viewer.tab.count(css(".entry[aria-pressed=true], .kept")) == 0
  expect viewer.text(".mark").starts_with("Keep ") and viewer.text(".passes") != "0.0 passes"
}

test "with copper alone on view, Saw it off shows the mark, and only a second press saws"
    with Seeds = FixedSeeds {} {
  set_time_limit(10m)
  viewer = Viewer.at_a_new_slab()
  for _ in 0..3 { viewer.sweep() }
  for target in ["1×", "99.99%", css(".copper")] { viewer.tab.click(target) }
  expect 200 <= viewer.bracketed_length(alone: :copper) <= 212
  copper = viewer.text(".copper small").cut(' ').0.to_int() else panic("copper has no count")
  expect 24 <= copper <= viewer.bracketed_length(alone: :copper) / 2

  viewer.tab.click("Saw it off")
  expect_nothing_sawn(viewer)
  marked = viewer.bracketed_length()
  expect marked < 20

  viewer.tab.click("Saw it off")
  always(() => not viewer.text(".coach").contains("band"), () => wait(6s))
  wait(1s)
  expect viewer.text(".kept b") == "{marked} mm"
}

test "holding down S, or a key on Saw it off, is just one press" {
  set_time_limit(10m)
  viewer = Viewer.at_a_new_slab()
  viewer.tab.click("99.9%")
  viewer.sweep()
  viewer.tab.click("1×")
  for key in ["s", "enter", "space"] {
    viewer.tab.click(css(".copper"))
    viewer.tab.focus("Saw it off")
    viewer.tab.key_down(key)
    for _ in 0..3 { viewer.tab.key_repeat(key) }
    viewer.tab.key_up(key)
    expect_nothing_sawn(viewer)
  }

  viewer.tab.press("s")
  expect becomes_true(10s, () => viewer.tab.count(css(".kept")) == 1)
}

fn bench_seconds_in(viewer: Viewer, real_time: Duration) -> F64 {
  before = bench_seconds(viewer)
  wait(real_time)
  bench_seconds(viewer) - before
}

fn bench_seconds(viewer: Viewer) -> F64 {
  viewer.text(".bench-time").cut(' ').0.to_float() else panic("there's no bench time")
}

test "1× runs at 4× while the saw waits for a ring, and no purity can be chosen while it cuts" {
  set_time_limit(5m)
  viewer = Viewer.at_a_new_slab()
  tab = viewer.tab
  tab.click("99.9%")
  viewer.sweep()
  for label in ["1×", "Send a ring"] { tab.click(label) }
  wait(2s)
  tab.click("Saw it off")
  expect bench_seconds_in(viewer, 2s).is_near(8.0, 0.2)
  expect tab.attribute("1×", "aria-pressed") == "true"
  tab.click("Pause")
  expect bench_seconds_in(viewer, 1s) == 0.0

  tab.click("1×")
  expect becomes_true(10s, () => viewer.text(".coach").starts_with("That's the longest piece"))
  expect Purity.all.all(purity => tab.is_disabled(purity.title))
  expect becomes_true(10s, () => tab.count(css(".kept")) == 1)
  expect Purity.all.all(purity => tab.is_enabled(purity.title))
}
