// The claims about names take `key` on trust, so these tests are all that check it.

test "case and outer spaces don't tell two names apart" {
  expect key(each("Long Acre", " long acre", "LONG ACRE\t", "\u{a0}Long Acre")) == key("long acre")
  expect key("ÉPEAUTRE") == key("épeautre")
  expect key("WEISSKLEE") == key("Weißklee")
}

test "any other letter does" {
  expect key(each("wheat 2", "winter wheat", "whea", "wh eat", "wheat.", "whéat")) != key("wheat")
}

test "the Greek letters stay apart, and so do accents on any other" {
  letters = "αβγδεζηθικλμνξοπρστυφχψω".char_list().map(c => "{c}")
  expect Set.of(letters.map(letter => key(letter))).size == 24

  mark = each("\u{300}", "\u{301}", "\u{302}", "\u{308}")
  for letter in ["a", "i", "е", "7", " "] { expect key("ά{letter}{mark}α") != key("ά{letter}α") }
}

test "an iota under a letter counts, and so does an accent that stands by itself" {
  expect key("ᾳ") == key("ΑΙ") and key("ᾳ") != key("Α")
  expect key("Α΄") != key("Α")
}

// What pasted text can carry unseen: zero-width characters, a soft hyphen, direction marks, a
// variation selector, a filler and control characters.
const unseen = "\u{200b}\u{200d}\u{2060}\u{feff}\u{ad}\u{200e}\u{202c}\u{fe0f}\u{3164}\u{0}\u{7f}"
const spaces = " \t\n\u{a0}\u{2009}\u{202f}\u{2800}\u{3000}"

fn picked(from: Str, picks: [u8]) -> Text {
  chars = from.char_list()
  picks.map(pick => "{chars[pick % chars.size]}").join("")
}

test "I, ı, İ and i are one letter, in any name and under any accent" (
  before: Text,
  picks: List<u8>,
  after: Text,
) {
  marks = picked("\u{301}\u{302}\u{307}\u{323}\u{328}\u{200b}", picks)
  letter = each("I", "ı", "İ", "I\u{307}")
  expect key(before + letter + marks + after) == key(before + "i" + marks + after)
}

test "any other dot tells two names apart" {
  (dotted, plain) = each(("żyto", "zyto"), ("iė", "ie"), ("ị", "i"))
  expect key(dotted) != key(plain)
}

test "no letter in any alphabet is told from its capital" {
  for code in 0..0x20000 {
    c = Char.of(u32(code)) else continue
    capital = unicode.upper("{c}")
    if capital != "{c}" { expect key(capital) == key("{c}") }
  }
}

test "only what can be seen tells two names apart" (picks: List<u8>, first_space: u8) {
  noise = picked(unseen, picks)
  gap = picked(spaces, [first_space]) + picked(spaces + unseen, picks)
  expect key("{gap}Long{gap}Ac{noise}re{gap}") == "long acre"
  expect key("{noise}Ble{noise}\u{301}{noise}") == key("blé")
}

test "a name has something that can be seen" (picks: List<u8>) {
  blank = picked(spaces + unseen, picks)
  expect Name.of(blank) is none
  expect Name.of(blank + each("a", "7", "#", "é", "田") + blank) is not none
}

test "every kind of space does just what a plain one does, anywhere in a name" (words: List<Text>) {
  typed = words.join("{each(spaces.char_list())}")
  plain = words.join(" ")
  expect key(typed) == key(plain)
  expect (Name.of(typed) is none) == (Name.of(plain) is none)
}

test "a Braille cell that has dots can be seen" {
  expect Name.of(each("\u{2801}", "\u{28ff}")) is not none
}
