import test_tabs { BoundingBox, css, open_tab, role, wait }
import ./seeds { Seeds }
import ./testing/fixed_seeds { FixedSeeds }
import ./testing/viewer { Viewer, is_green, is_orange, is_pink, is_yellow }

with test_tabs

test "the header gives the passes and the bench time, which goes by the world's time" {
  set_time_limit(5m)
  viewer = Viewer()
  expect viewer.text(".tally > *") == "0.0 passes | 0.0 s bench time"
  viewer.tab.click("4×")
  wait(2s)
  viewer.tab.click("Pause")
  wait(2s)

  // Eight seconds have passed, less about half of one before the first ring melted anything.
  expect viewer.text(".tally > *") == "0.3 passes | 7.5 s bench time"
  viewer.tab.click("New slab")
  expect viewer.text(".tally > *") == "0.0 passes | 0.0 s bench time"
}

test "pressing an impurity shows it alone, in the slab and the chart, until it's pressed again" {
  set_time_limit(5m)
  viewer = Viewer()
  viewer.tab.click(css(".boron"))
  viewer.look_after(500ms)
  for y in [9.0, 47.5] {
    colors = viewer.across(30.0, 110.0, y)
    expect colors.any(color => is_yellow(color) or is_orange(color))
    expect not colors.any(is_green) and not colors.any(is_pink)
  }

  viewer.tab.click(css(".boron"))
  viewer.look_after(200ms)
  expect viewer.across(30.0, 110.0, 9.0).any(is_green)
}

test "the tip on each name says that it also shows that impurity's longest piece" {
  tab = open_tab("/")
  tab.focus(css(each(".copper", ".gallium", ".boron")))
  wait(1s)
  expect tab.has_text(role(:tooltip), "Press to see it alone, with its longest piece.")
}

test "under boron's bracket the legend counts the whole raw slab, and can be read on a phone"
    with Seeds = FixedSeeds {} {
  set_time_limit(5m)
  viewer = Viewer.at_a_new_slab(width: 320, is_phone: each(false, true))
  viewer.tab.click(css(".boron"))
  expect viewer.text(".mark") == "Boron alone: 240 mm"
  expect viewer.text(".entry small") == "2,000 in the piece | 1,600 in the piece | 300 in the piece"

  for width in [320, 360, 401, 412, 481, 801] {
    viewer.tab.resize(width, 640)
    expect not viewer.tab.overflows_horizontally(css("html, .entry small"))
    for name in [".copper", ".gallium", ".boron"] {
      entry = viewer.tab.bounding_box(css(name))
      count = viewer.tab.bounding_box(css("{name} small"))
      expect count.x + count.width <= entry.x + entry.width
    }
  }

  viewer.tab.click(css(".boron"))
  expect viewer.text(".entry small") == "no piece yet | no piece yet | no piece yet"
}

test "on a phone, no dot in the legend touches any words" with Seeds = FixedSeeds {} {
  set_time_limit(5m)
  viewer = Viewer(width: 320, height: 568)
  for label in ["99.9%", "4×"] { viewer.tab.click(label) }
  wait(7s)
  viewer.tab.click("Pause")
  expect viewer.tab.texts(css(".entry small")).all(text => text.cut(' ').0.size == 3)

  for width in [320, 360, 401] {
    viewer.tab.resize(width, 568)
    words = viewer.tab.bounding_boxes(css(".entry b, .entry small"))
    dots = viewer.tab.bounding_boxes(css(".entry .dot"))
    expect dots.size == 3 and not viewer.tab.overflows_horizontally(css("html"))
    for dot in dots {
      around = BoundingBox { ..dot, x: dot.x - 3.0, width: dot.width + 6.0 }
      expect not words.any(box => box.overlaps(around))
    }

    for index, box in words { expect not words[..index].any(other => other.overlaps(box)) }
  }
}
