// A test can read the canvas's pixels but not the page's. So these take the heading's colors from
// the style sheet, and lay them over the picture as a browser does.
import test_tabs { BoundingBox, BrowserTab, TestColor, css, wait }
import ../looking { open_kitchen }

with test_tabs

const styles: Str = embed "../../style.css"
const words = ".heading h1, .heading p, .heading dt, .heading dd"

// What the rules for these selectors set a property to. Each rule is on one line.
fn colors_of(property: Str, is_wanted: fn(Str) -> Bool) -> List<TestColor> {
  var colors = List<TestColor>()
  for line in styles.lines() {
    (selector, some(rule)) = line.cut('{') else continue
    (_, some(rest)) = rule.cut_text(" {property}: ") else continue
    if is_wanted(selector.trim()) { colors.push(parse_color(rest.cut(';').0)) }
  }

  colors
}

fn parse_color(text: Str) -> TestColor {
  digits = text.strip_prefix("#") else panic("write the heading's colors as #rrggbb or #rrggbbaa")
  bits = digits.pad_end(8, fill: 'f').parse_digits(16) else panic("not a color")
  TestColor { r: bits >> 24, g: (bits >> 16) & 255, b: (bits >> 8) & 255, a: bits & 255 }
}

fn over(top: TestColor, under: TestColor) -> TestColor {
  TestColor {
    r: (top.r * top.a + under.r * (255 - top.a)) / 255,
    g: (top.g * top.a + under.g * (255 - top.a)) / 255,
    b: (top.b * top.a + under.b * (255 - top.a)) / 255,
    a: 255,
  }
}

// These two are as WCAG defines them.
fn luminance(color: TestColor) -> F64 {
  [(color.r, 0.2126), (color.g, 0.7152), (color.b, 0.0722)].sum(((level, weight)) => {
    part = F64(level) / 255
    weight * (if part <= 0.04045 { part / 12.92 } else { ((part + 0.055) / 1.055).pow(2.4) })
  })
}

fn contrast(one: TestColor, other: TestColor) -> F64 {
  (a, b) = (luminance(one) + 0.05, luminance(other) + 0.05)
  max(a, b) / min(a, b)
}

// The least contrast of any of the heading's words, when this is behind the heading.
fn contrast_over(behind: TestColor) -> F64 {
  backing = colors_of("background", selector => selector == ".heading").last() else TestColor {}
  ground = over(backing, behind)
  colors_of("color", selector => selector.contains(".heading") or selector.contains(".ledger"))
      .map(ink => contrast(over(ink, ground), ground))
      .min()
    else panic("the heading has no colors")
}

fn has_point(box: BoundingBox, x: F64, y: F64) -> Bool {
  box.x <= x <= box.x + box.width and box.y <= y <= box.y + box.height
}

// The picture's colors along the middle of each line of words, or the page's where that's behind.
fn colors_behind_words(tab: BrowserTab) -> List<TestColor> {
  picture = tab.bounding_box(css("canvas"))
  page = colors_of("background", selector => selector == "main")[0]
  tab.set_gpu_drawing(true)
  wait(70ms)
  colors = tab.bounding_boxes(css(words)).flat_map(box => List.filled_by(3, k => {
    (x, y) = (box.x + box.width * (F64(k) + 0.5) / 3, box.y + box.height / 2)
    if has_point(picture, x, y) {
      tab.color_at(css("canvas"), x - picture.x, y - picture.y)
    } else {
      page
    }
  }))

  tab.set_gpu_drawing(false)
  colors
}

test "the heading is easy to read with dusted paper raised or tilted behind it" {
  set_time_limit(960s)
  (width, height) = each((1280, 800), (390, 800))
  tab = open_kitchen(width, height)
  for key in ["l", "d"] { tab.press(key) }
  wait(9s)
  var contrasts = List<F64>()
  for tilt in ["0", "13", "26"] {
    for raise in ["0", "50"] {
      tab.type("Height", raise)
      tab.type("Tilt", tilt)
      wait(1s)
      contrasts.append(colors_behind_words(tab).map(contrast_over))
    }
  }

  expect (contrasts.min() else 0.0) >= 4.5
}

test "the heading is easy to read over any color" (r: u8, g: u8, b: u8) {
  for behind in [TestColor { r, g, b }, TestColor { r: 255, g: 255, b: 255 }, TestColor {}] {
    expect contrast_over(behind) >= 4.5
  }
}

test "in any window, the heading's words stay on its backing" {
  set_time_limit(240s)
  tab = open_kitchen()
  for (width, height) in [
    (1920, 1080), (1280, 800), (800, 600), (667, 375), (390, 800), (320, 600),
  ] {
    tab.resize(width, height)
    wait(100ms)
    backing = tab.bounding_box(css(".heading"))
    for box in tab.bounding_boxes(css(words)) {
      expect has_point(backing, box.x, box.y)
      expect has_point(backing, box.x + box.width, box.y + box.height)
    }

    expect not tab.overflows_horizontally(css(".heading"))
  }
}
