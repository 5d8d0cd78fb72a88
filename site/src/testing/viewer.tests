// Helpers for the tests that look at the page. Places are in cells from the slab's top left corner,
// and are worked out here without the page's own layout.
import test_tabs { BrowserTab, TestColor, becomes_true, css, open_blank_tab, wait }
import ../impurity { Kind }

pub type Viewer { pub tab: BrowserTab, left: F64, top: F64, scale: F64 }

// The page just as it opens, with the autopilot on and its first ring on the slab.
pub fn Viewer.new(width: Int = 900, height: Int = 640, is_phone: Bool = false) -> Viewer {
  tab = open_blank_tab()
  tab.add_gpu()
  if is_phone { tab.add_touch_screen() }
  tab.resize(width, height)
  tab.set_gpu_drawing(false)
  tab.set_frame_rate(10)
  tab.visit("/")
  box = tab.bounding_box(css("canvas"))
  scale = min(box.width / 144.0, box.height / 80.0)
  Viewer { tab, scale, left: box.width / 2.0 - 60.0 * scale, top: box.height / 2.0 - 25.0 * scale }
}

// The autopilot is off, and a raw slab with no ring is in the chucks. Time runs at 4×, so that a
// test has fewer frames to wait for.
pub fn Viewer.at_a_new_slab(width: Int = 900, height: Int = 640, is_phone: Bool = false) -> Viewer {
  viewer = Viewer(width: width, height: height, is_phone: is_phone)
  for label in ["Autopilot", "4×"] { viewer.tab.click(label) }
  viewer.take_a_new_slab()
  viewer
}

// This and `sweep` wait as long as they need to at 4×.
pub fn Viewer.take_a_new_slab(self) {
  @tab.click("New slab")
  wait(300ms)
}

// Sets the sliders, sends one ring, and waits until it has gone and the slab has frozen.
pub fn Viewer.sweep(self, motor: Int = 12, band: Int = 24) {
  @send_ring(motor, band)
  wait_for_a_ring(motor)
}

pub fn Viewer.send_ring(self, motor: Int = 12, band: Int = 24) {
  @tab.type("Motor", "{motor}")
  @tab.type("Band", "{band}")
  @tab.click("Send a ring")
}

// The rail is 288 mm long.
pub fn wait_for_a_ring(motor: Int) { wait(288s / motor / 4 + 500ms) }

// Lets a slab have this many rings, saws it by the key, and gives the length that was cut.
pub fn Viewer.send_rings_and_saw(self, rings: Int) -> Int {
  expect becomes_true(30s, () => @tab.is_enabled("Send a ring"))
  for _ in 0..rings {
    @tab.press("r")
    wait(2s)
  }

  @tab.press("s")
  expect becomes_true(30s, () => @tab.is_disabled("New slab"))
  @bracketed_length()
}

// Drawing is slow in a test, so this draws only the last frame of that time.
pub fn Viewer.look_after(self, time: Duration) {
  wait(time - 100ms)
  @tab.set_gpu_drawing(true)
  wait(100ms)
  @tab.set_gpu_drawing(false)
}

pub fn Viewer.point_at(self, x: F64, y: F64 = 12.0) {
  @tab.point_at(css("canvas"), @left + x * @scale, @top + y * @scale)
}

pub fn Viewer.press_at(self, x: F64, y: F64 = 12.0) {
  @point_at(x, y)
  @tab.pointer_down()
}

pub fn Viewer.touch_at(self, finger: Int, x: F64, y: F64 = 12.0) {
  @tab.finger_down(css("canvas"), @left + x * @scale, @top + y * @scale, finger)
}

pub fn Viewer.slide_to(self, finger: Int, x: F64, y: F64 = 12.0) {
  @tab.finger_move(css("canvas"), @left + x * @scale, @top + y * @scale, finger)
}

// Puts a finger down, slides it this many pixels to the right and down, and lifts it. This says
// whether the page scrolled, apart from bringing the picture into view beforehand.
pub fn Viewer.swipe_scrolls(self, x: F64, y: F64, right: F64 = 0.0, down: F64 = 0.0) -> Bool {
  @touch_at(1, x, y)
  before = @tab.bounding_box(css("canvas"))
  @slide_to(1, x + right / @scale, y + down / @scale)
  @tab.finger_up(1)
  @tab.bounding_box(css("canvas")) != before
}

pub fn Viewer.color(self, x: F64, y: F64) -> TestColor {
  @tab.color_at(css("canvas"), @left + x * @scale, @top + y * @scale)
}

// Every pixel along a level line.
pub fn Viewer.across(self, from_x: F64, to_x: F64, y: F64) -> List<TestColor> {
  pixels = ((to_x - from_x) * @scale).to_int_clamped(1, 2000)
  List.filled_by(pixels, k => @color(from_x + F64(k) / @scale, y))
}

// Every pixel down an upright line.
pub fn Viewer.down(self, x: F64, from_y: F64, to_y: F64) -> List<TestColor> {
  pixels = ((to_y - from_y) * @scale).to_int_clamped(1, 2000)
  List.filled_by(pixels, k => @color(x, from_y + F64(k) / @scale))
}

pub fn Viewer.text(self, selector: Str) -> Text { @tab.texts(css(selector)).join(" | ") }

// The millimeters on the bracket's label, which has to be the mark's, or else that impurity's.
pub fn Viewer.bracketed_length(self, alone: Kind? = none) -> Int {
  opening = alone.map(kind => "{kind.title} alone: ") else "Keep "
  label = @text(".mark")
  label.strip_prefix(opening)?.strip_suffix(" mm")?.to_int() else panic("the label is {label}")
}

// The place along the slab that a label is centered on.
pub fn Viewer.place_of(self, selector: Str) -> F64 {
  box = @tab.bounding_box(css(selector))
  left = @tab.bounding_box(css("canvas")).x + @left
  (box.x + box.width / 2.0 - left) / @scale
}

// How far down the scene each of these labels is centered.
pub fn Viewer.levels_of(self, selector: Str) -> List<F64> {
  top = @tab.bounding_box(css("canvas")).y + @top
  @tab.bounding_boxes(css(selector)).map(box => (box.y + box.height / 2.0 - top) / @scale)
}

// Specks are scattered over the melt, so this goes by a good share of the pixels.
pub fn Viewer.sees_melt(self, x: F64) -> Bool {
  colors = @down(x, 3.0, 8.0)
  colors.count(is_orange) * 4 > colors.size
}

pub fn is_orange(c: TestColor) -> Bool { c.r > 150 and c.r > c.g + 40 and c.g > c.b }
pub fn is_dark(c: TestColor) -> Bool { c.r + c.g + c.b < 170 }
pub fn is_green(c: TestColor) -> Bool { c.g > 150 and c.g > c.r + 50 and c.g > c.b }
pub fn is_pink(c: TestColor) -> Bool { c.r > 170 and c.r > c.g + 50 and c.b > c.g + 20 }
pub fn is_yellow(c: TestColor) -> Bool { c.r > 170 and c.g > c.r - 40 and c.g > c.b + 60 }
pub fn is_red(c: TestColor) -> Bool { c.r > 200 and c.g < 120 and c.b < 120 }
pub fn is_white(c: TestColor) -> Bool { c.r > 170 and c.g > 190 and c.b > 200 }
pub fn is_clear(c: TestColor) -> Bool { c.b > 70 and c.b > c.g + 10 and c.g > c.r + 10 }
