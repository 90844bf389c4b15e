// The shape of each character, as the strokes of a broad pen. A capital runs from y = 0 at its top
// to y = 100 at its foot.

// A `stem` is thick and a `hair` is thin. An `arc` or a `curve` swells and thins as it turns.
// An arc has a center, two radii, and its first and last angles in degrees, clockwise from the
// right. A `serif` tapers from its first point, and a `foot` is a serif to each side.
// A `bridge` is an upright strip that's left uncut, to hold a letter's middle.
pub type Mark =
  | stem(F32, F32, F32, F32)
  | hair(F32, F32, F32, F32)
  | arc(F32, F32, F32, F32, F32, F32)
  | curve(F32, F32, F32, F32, F32, F32, F32, F32)
  | serif(F32, F32, F32, F32)
  | foot(F32, F32)
  | dot(F32, F32)
  | bridge(x: F32, top: F32, bottom: F32)

pub fn marks_of(character: u8) -> List<Mark> {
  match character {
    'A' => [
      :hair(0, 100, 40, 0), :stem(42, 0, 82, 100), :hair(12, 72, 70, 72), :foot(0, 100),
      :foot(82, 100), :bridge(38, 58, 90),
    ]
    'B' => post(0) + bowl(0, 47, 34, 25) + bowl(47, 100, 36, 29) + [:bridge(21, 0, 100)]
    'C' => [:arc(46, 50, 46, 50, 42, 316), :serif(79, 15, 81, 32)]
    'D' => post(0) + bowl(0, 100, 32, 46) + [:bridge(21, 0, 100)]
    'E' => post(0) + top_arm(58) + middle_arm() + low_arm(62)
    'F' => post(0) + top_arm(58) + middle_arm()
    'G' => [
      :arc(46, 50, 46, 50, 45, 316), :serif(79, 15, 80, 30), :stem(77, 60, 77, 86), :foot(77, 56),
    ]
    'H' => post(0) + post(68) + [:hair(0, 48, 68, 48)]
    'I' => post(0)
    'J' => [:stem(42, 0, 42, 72), :foot(42, 0), :arc(20, 72, 22, 28, 0, 155), :dot(2, 80)]
    'K' => post(0) + [:hair(64, 0, 4, 58), :stem(26, 42, 68, 100), :foot(64, 0), :foot(68, 100)]
    'L' => post(0) + low_arm(60)
    'M' => [
      :hair(0, 100, 0, 0), :stem(5, 0, 44, 96), :hair(46, 100, 88, 0), :stem(92, 0, 92, 100),
      :serif(4, 0, -18, 0), :serif(88, 0, 112, 0), :foot(0, 100), :foot(92, 100),
    ]
    'N' => [
      :hair(0, 100, 0, 0), :stem(5, 0, 65, 100), :hair(70, 100, 70, 0), :serif(4, 0, -18, 0),
      :foot(70, 0), :foot(0, 100),
    ]
    'O' => [:arc(45, 50, 45, 50, 0, 360), :bridge(45, 0, 100)]
    'P' => post(0) + bowl(0, 56, 34, 28) + [:bridge(21, 0, 66)]
    'Q' => [
      :arc(45, 50, 45, 50, 0, 360),
      :curve(64, 70, 72, 82, 82, 100, 102, 100),
      :bridge(41, 0, 100),
    ]
    'R' => post(0)
      + bowl(0, 52, 34, 26)
      + [:stem(42, 58, 68, 100), :serif(66, 100, 86, 100), :bridge(21, 0, 62)]
    'S' => [
      :arc(29, 23, 26, 23, 180, 325), :curve(3, 23, 3, 52, 58, 44, 58, 75),
      :arc(29, 75, 29, 25, 0, 155), :serif(50, 10, 54, 27), :serif(3, 86, 0, 69),
    ]
    'T' => [
      :stem(38, 0, 38, 100), :foot(38, 100), :hair(0, 0, 76, 0), :serif(1, 0, -1, 22),
      :serif(75, 0, 77, 22),
    ]
    'U' => [
      :stem(0, 0, 0, 66), :arc(34, 66, 34, 34, 90, 180), :hair(68, 0, 68, 62),
      :hair(68, 62, 66, 76), :curve(66, 76, 60, 92, 50, 100, 34, 100), :foot(0, 0), :foot(68, 0),
    ]
    'V' => [:stem(0, 0, 36, 100), :hair(39, 100, 76, 0), :foot(0, 0), :foot(76, 0)]
    'W' => [
      :stem(0, 0, 27, 100), :hair(30, 100, 55, 4), :stem(57, 4, 84, 100), :hair(87, 100, 114, 0),
      :foot(0, 0), :foot(114, 0),
    ]
    'X' => [
      :stem(2, 0, 68, 100), :hair(68, 0, 0, 100), :foot(2, 0), :foot(68, 0), :foot(0, 100),
      :foot(68, 100),
    ]
    'Y' => [
      :stem(0, 0, 35, 56), :hair(72, 0, 38, 56), :stem(35, 56, 35, 100), :foot(0, 0), :foot(72, 0),
      :foot(35, 100),
    ]
    'Z' => [:stem(60, 0, 4, 100), :hair(2, 0, 60, 0), :serif(3, 0, 1, 22)] + low_arm(66)
    '0' => [:arc(31, 50, 31, 50, 0, 360), :bridge(31, 0, 100)]
    '1' => [:stem(24, 0, 24, 100), :hair(0, 20, 22, 0), :foot(24, 100)]
    '2' => [
      :arc(28, 27, 27, 27, 190, 360), :curve(55, 27, 55, 58, 16, 70, 0, 100),
      :stem(6, 100, 56, 100), :dot(4, 24),
    ]
    '3' => [
      :arc(26, 23, 26, 23, 205, 450), :arc(26, 73, 31, 27, -90, 150), :dot(4, 17), :dot(2, 82),
    ]
    '4' => [
      :hair(56, 0, 0, 72), :hair(0, 72, 78, 72), :stem(60, 0, 60, 100), :foot(60, 100),
      :bridge(36, 58, 84),
    ]
    '5' => [
      :stem(12, 0, 50, 0), :hair(6, 0, 4, 40), :hair(4, 40, 22, 38), :arc(26, 69, 31, 31, -97, 150),
      :dot(2, 82),
    ]
    '6' => [
      :hair(6, 38, 31, 38), :arc(31, 69, 30, 31, -90, 180), :curve(1, 69, 0, 28, 20, 0, 50, 0),
      :bridge(31, 28, 100),
    ]
    '7' => [:stem(2, 0, 56, 0), :curve(60, 4, 42, 34, 24, 62, 22, 100), :serif(-2, 4, -4, 26)]
    '8' => [:arc(30, 23, 26, 23, 0, 360), :arc(30, 73, 30, 27, 0, 360), :bridge(30, 0, 100)]
    '9' => [
      :hair(55, 62, 30, 62), :arc(30, 31, 30, 31, 90, 360),
      :curve(60, 31, 61, 72, 41, 100, 11, 100), :bridge(30, 0, 72),
    ]
    '\'' => [:dot(6, 0), :curve(11, 6, 13, 18, 8, 27, 0, 33)]
    '.' => [:dot(0, 100)]
    '!' => [:stem(0, 0, 0, 56), :dot(0, 100)]
    '?' => [
      :arc(25, 23, 25, 23, 195, 360), :curve(50, 23, 50, 46, 24, 42, 24, 62), :dot(3, 20),
      :dot(24, 100),
    ]
    '&' => [
      :arc(36, 20, 20, 20, 150, 380), :curve(19, 30, 30, 50, 66, 100, 90, 100),
      :curve(55, 27, 48, 46, 0, 48, 0, 76), :arc(30, 76, 30, 24, 90, 180),
      :curve(30, 100, 58, 100, 80, 78, 86, 52), :foot(86, 52), :bridge(36, -10, 14),
      :bridge(28, 86, 100),
    ]
    '-' => [:stem(0, 56, 30, 56)]
    else => []
  }
}

fn post(x: F32) -> List<Mark> { [:stem(x, 0, x, 100), :foot(x, 0), :foot(x, 100)] }

// It leaves a post at x = 0, runs straight until `x`, and bulges by `bulge` from there.
fn bowl(top: F32, bottom: F32, x: F32, bulge: F32) -> List<Mark> {
  [
    :hair(0, top, x, top),
    :arc(x, (top + bottom) / 2, bulge, (bottom - top) / 2, -90, 90),
    :hair(x, bottom, 0, bottom),
  ]
}

fn top_arm(end: F32) -> List<Mark> { [:hair(0, 0, end, 0), :serif(end - 1, 0, end + 1, 22)] }

fn middle_arm() -> List<Mark> {
  [:hair(0, 48, 40, 48), :serif(40, 48, 40, 37), :serif(40, 48, 40, 59)]
}

fn low_arm(end: F32) -> List<Mark> { [:hair(0, 100, end, 100), :serif(end - 1, 100, end + 2, 77)] }
