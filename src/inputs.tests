// Unicode's White_Space characters.
const spaces = "\t\n\u{b}\u{c}\r \u{85}\u{a0}\u{1680}\u{2000}\u{2001}\u{2002}\u{2003}\u{2004}"
  + "\u{2005}\u{2006}\u{2007}\u{2008}\u{2009}\u{200a}\u{2028}\u{2029}\u{202f}\u{205f}\u{3000}"

test "a name may have white space inside it, but none at either end" {
  space = each(spaces.char_list())
  word = each("web", "é", "日本語", "ന്\u{200d}")  // That joiner is part of a Malayalam letter.
  expect Name.of("{word}{space}{word}") is not none
  expect Name.of("{space}{word}") is none
  expect Name.of("{word}{space}") is none
  expect Name.of("{space}") is none
}

// Unicode's Default_Ignorable_Code_Point, less Join_Control and Variation_Selector.
table is_refused(code: Int) -> Bool {
  0xad or 0x34f or 0x61c or 0x115f..=0x1160 or 0x17b4..=0x17b5 or 0x180e => true
  0x200b or 0x200e..=0x200f or 0x202a..=0x202e or 0x2060..=0x206f => true
  0x3164 or 0xfeff or 0xffa0 or 0xfff0..=0xfff8 => true
  0x1bca0..=0x1bca3 or 0x1d173..=0x1d17a or 0xe0000..=0xe00ff or 0xe01f0..=0xe0fff => true
  else => false
}

test "a name may hold any character but an invisible one, wherever that stands" {
  set_time_limit(120s)
  for code in 0..=0x10ffff {
    char = Char.of(u32(code)) else continue
    if is_refused(code) {
      expect Name.of("{char}") is none and Name.of("a{char}b") is none
      expect Name.of("{char}é") is none and Name.of("é{char}") is none
    } else {
      expect Name.of("a{char}b") is not none
    }
  }
}
