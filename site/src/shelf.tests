import test_tabs { css, wait }
import ./testing/viewer { Viewer }

test "the shelf shows the last five pieces, and remembers each purity's longest" {
  var shelf = Shelf()
  for to in [90, 10, 20, 30, 40, 50] {
    shelf.add(Kept { piece: Piece { from: 5, to }, purity: :fine, specks: 0, passes: 1 })
  }

  expect shelf.recent.map(kept => Int(kept.piece.to)) == [50, 40, 30, 20, 10]
  expect shelf.record(:fine) == 170 and shelf.record(:fair) is none
}

test "the shelf lists the newest piece first, and calls only each purity's longest the best"
    with test_tabs {
  set_time_limit(5m)
  viewer = Viewer.at_a_new_slab()
  viewer.tab.click("99.9%")
  (longer, shorter) = (viewer.send_rings_and_saw(rings: 2), viewer.send_rings_and_saw(rings: 1))
  expect longer > shorter
  wait(2s)
  expect viewer.text(".kept b") == "{shorter} mm | {longer} mm"
  expect viewer.text(".kept div") == "99.9% in 1 pass | 99.9% in 2 passes"
  expect viewer.text(".kept b:has(+ em)") == "{longer} mm"

  // No claim stops a handler from starting the whole world afresh.
  viewer.tab.click("New slab")
  wait(1s)
  expect viewer.text(".kept b") == "{shorter} mm | {longer} mm"
}

test "once the best piece has left the shelf no other is called best, and a reload empties it"
    with test_tabs {
  set_time_limit(15m)
  viewer = Viewer.at_a_new_slab()
  viewer.tab.click("99.9%")
  for slab, passes in [3, 1, 1, 1, 1, 1] {
    for _ in 0..passes { viewer.sweep() }
    viewer.tab.click("Saw it off")
    wait(2500ms)
    expect viewer.tab.count(css(".kept")) == min(slab + 1, 5)
    expect viewer.text(".kept:has(em) div") == if slab < 5 { "99.9% in 3 passes" } else { "" }
  }

  viewer.tab.reload()
  wait(100ms)
  expect viewer.tab.is_visible("The pieces that you keep go on this shelf")
}
