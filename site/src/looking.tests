// Helpers for tests that open the page, use it, and look at its picture.
import shading { Vec2, Vec3, vec2 }
import test_tabs { BrowserTab, TestColor, becomes_true, css, open_blank_tab, wait }
import ./picture/view { View }

// The GPU is drawn in software, so drawing stays off until a test wants to look.
pub fn open_kitchen(width: Int = 800, height: Int = 600) -> BrowserTab {
  tab = open_blank_tab()
  tab.add_gpu()
  tab.resize(width, height)
  tab.set_frame_rate(15)
  tab.set_gpu_drawing(false)
  tab.visit("/")
  wait(200ms)
  tab
}

// The baker has stopped, and the doily is on the board.
pub fn open_stopped(width: Int = 800, height: Int = 600) -> BrowserTab {
  tab = open_kitchen(width, height)
  tab.press("b")
  wait(100ms)
  tab
}

// Blank paper is on the board, and the knife cuts only where it is.
pub fn open_blank(width: Int = 800, height: Int = 600) -> BrowserTab {
  tab = open_stopped(width, height)
  take_blank_paper(tab)
  tab.click("Repeat")
  tab
}

// The sheet can be there within the half second in which the picture takes no press.
pub fn take_blank_paper(tab: BrowserTab) {
  choose(tab, "Blank paper")
  wait(500ms)
  wait_for_errand(tab)
}

pub fn choose(tab: BrowserTab, item: Str) {
  tab.click("New stencil")
  tab.click(item)
}

pub fn point_at(tab: BrowserTab, place: Vec3) {
  (x, y) = pixel_of(tab, place)
  tab.point_at(css("canvas"), x, y)
}

pub fn touch(tab: BrowserTab, place: Vec3) {
  (x, y) = pixel_of(tab, place)
  tab.finger_down(css("canvas"), x, y)
}

pub fn status(tab: BrowserTab) -> Text { tab.texts(css("#status")).join("") }

// The counts for the sieves, the stencil, the cake, the table and what's dissolved.
pub fn ledger(tab: BrowserTab) -> List<Int> {
  tab.texts(css(".ledger dd")).map(text => text.replace(",", "").to_int() else panic("not a count"))
}

pub fn wait_for_errand(tab: BrowserTab) {
  wait(200ms)
  expect becomes_true(
    20s,
    () => status(tab).starts_with("Press and") or status(tab).starts_with("Drag"),
  )
}

pub fn hold_over(tab: BrowserTab, place: Vec3, time: Duration) {
  point_at(tab, place)
  tab.pointer_down()
  wait(time)
  tab.pointer_up()
}

// The colors in which these places are drawn.
pub fn look(tab: BrowserTab, places: [Vec3]) -> List<TestColor> {
  tab.set_gpu_drawing(true)
  wait(70ms)
  colors = places.map(place => {
    (x, y) = pixel_of(tab, place)
    tab.color_at(css("canvas"), x, y)
  })

  tab.set_gpu_drawing(false)
  colors
}

pub fn pixel_of(tab: BrowserTab, place: Vec3) -> (F64, F64) {
  box = tab.bounding_box(css("canvas"))
  view = View(vec2(F32(box.width), F32(box.height)))
  pixel = (view.project(place) - view.camera.top_left) / view.pixel
  (F64(pixel.x), F64(pixel.y))
}

pub fn is_about(color: TestColor, other: TestColor) -> Bool {
  (color.r - other.r).abs() + (color.g - other.g).abs() + (color.b - other.b).abs() <= 6
}

pub fn is_chocolate(color: TestColor) -> Bool {
  30 < color.r < 130 and color.r > color.g + 12 and color.g >= color.b
}

pub fn is_sponge(color: TestColor) -> Bool { color.r > 180 and color.r > color.b + 90 }

pub fn is_wood(color: TestColor) -> Bool {
  140 < color.r < 215 and color.r > color.g + 25 and color.g > color.b + 25
}

pub fn is_blue_paint(color: TestColor) -> Bool { 50 < color.b < 130 and color.b > color.r + 20 }

pub fn is_china(color: TestColor) -> Bool { color.b > 170 and color.b > color.r + 5 }

pub fn is_paper(color: TestColor) -> Bool {
  color.b > 190 and color.b > color.g + 10 and color.r > 150
}

pub fn is_sugar(color: TestColor) -> Bool {
  color.b > 180 and color.r >= color.b - 8 and color.g >= color.b - 8
}

pub fn is_pink(color: TestColor) -> Bool { color.r > color.g + 80 and color.b > color.g + 15 }

pub fn is_cocoa(color: TestColor) -> Bool {
  80 < color.r < 135 and color.r > color.g + 30 and color.g > color.b + 10
}

pub fn is_green(color: TestColor) -> Bool { color.g > color.r + 10 and color.g > color.b + 50 }

// A few specks of matcha, in front of chocolate or a berry.
pub fn is_tinged_green(color: TestColor) -> Bool { color.g > color.b + 25 }
