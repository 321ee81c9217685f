// These are written out from Unicode's own lists, and don't come from the library that's called.
const white_space = [
  (0x9, 0xd),
  (0x20, 0x20),
  (0x85, 0x85),
  (0xa0, 0xa0),
  (0x1680, 0x1680),
  (0x2000, 0x200a),
  (0x2028, 0x2029),
  (0x202f, 0x202f),
  (0x205f, 0x205f),
  (0x3000, 0x3000),
]

const controls = [(0x0, 0x1f), (0x7f, 0x9f)]

const default_ignorable = [
  (0xad, 0xad),
  (0x34f, 0x34f),
  (0x61c, 0x61c),
  (0x115f, 0x1160),
  (0x17b4, 0x17b5),
  (0x180b, 0x180f),
  (0x200b, 0x200f),
  (0x202a, 0x202e),
  (0x2060, 0x206f),
  (0x3164, 0x3164),
  (0xfe00, 0xfe0f),
  (0xfeff, 0xfeff),
  (0xffa0, 0xffa0),
  (0xfff0, 0xfff8),
  (0x1bca0, 0x1bca3),
  (0x1d173, 0x1d17a),
  (0xe0000, 0xe0fff),
]

fn is_in(ranges: [(Int, Int)], code: Int) -> Bool {
  ranges.any(((first, last)) => first <= code <= last)
}

test "of all the characters, just white space, controls and default ignorables are blank" {
  for code in 0..=0x10ffff {
    c = Char.of(u32(code)) else continue
    expect is_blank("{c}")
      == (is_in(white_space, code) or is_in(controls, code) or is_in(default_ignorable, code))
  }
}

test "one character that can be seen makes a name, wherever it stands among the others" {
  unseen = ["", " ", "\u{0}", "\u{200e}", "\u{3164}\u{a0}", "\u{e0001}"]
  before = each(unseen)
  after = each(unseen)
  expect is_blank("{before}{after}")
  expect not is_blank("{before}{each("A", "李", "\u{301}", "\u{2800}")}{after}")
}
