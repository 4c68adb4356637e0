// Unicode's White_Space characters, and then its three spaces that have no width.
const spaces = "\t\n\u{b}\u{c}\r \u{85}\u{a0}\u{1680}\u{2000}\u{2001}\u{2002}\u{2003}\u{2004}"
  + "\u{2005}\u{2006}\u{2007}\u{2008}\u{2009}\u{200a}\u{2028}\u{2029}\u{202f}\u{205f}\u{3000}"
  + "\u{200b}\u{2060}\u{feff}"

test "a name may have any kind of space inside it, but none at either end" {
  space = each(spaces.char_list())
  word = each("web", "é", "日本語", "ന്\u{200d}")  // That joiner is part of a Malayalam letter.
  expect Name.of("{word}{space}{word}") is not none
  expect Name.of("{space}{word}") is none
  expect Name.of("{word}{space}") is none
  expect Name.of("{space}") is none
}
