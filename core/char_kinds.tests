test is_han {
  '发'        => true
  '〇'        => true
  '\u{20bb7}' => true
  'a'         => false
  '，'        => false
  'の'        => false
  'ㄅ'        => false
  '한'        => false
}

// The claims about other scripts take is_han as given, so it's compared with Unicode's blocks.
test "every unified ideograph is Han, and nothing outside the Han blocks is" {
  always: List<(Int, Int)> = [(0x3400, 0x4dbf), (0x4e00, 0x9fff), (0x20000, 0x2a6df)]

  // Radicals, a few signs and numerals, compatibility forms, and the two ideographic planes.
  partly: List<(Int, Int)> = [
    (0x2e80, 0x2fdf),
    (0x3005, 0x3005),
    (0x3007, 0x3007),
    (0x3021, 0x3029),
    (0x3038, 0x303b),
    (0xf900, 0xfaff),
    (0x16fe0, 0x16fff),
    (0x20000, 0x3ffff),
  ]

  for code in 0..=0x10ffff {
    char = Char.of(u32(code)) else continue
    if always.any(((first, last)) => first <= code <= last) {
      expect is_han(char)
    } else if is_han(char) {
      expect partly.any(((first, last)) => first <= code <= last)
    }
  }
}
