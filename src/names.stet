// Names that people type or paste, such as a field's or a crop's.
import unicode

pub type Name = Text where it.chars.any(c => is_visible(c)), "can't be blank"

const blank_braille: Char = '\u{2800}'
const dot_above: Char = '\u{307}'

// Two names are the same if they differ only in case, in the spaces around their words, in
// characters that can't be seen, in the accents on Greek letters, or in the dot on an i.
pub fn key(name: Str) -> Text {
  var seen = ""
  for c in name.chars {
    if is_visible(c) { seen.push_char(c) } else if is_gap(c) { seen.push(' ') }
  }

  words = unicode.words(seen).join(" ")
  if words.is_ascii() { return words.lower_ascii() }

  // In NFD, each accent comes after its letter, however it was typed.
  with_plain_letters(unicode.fold_full(unicode.nfd(words)))
}

// Unicode's case folding doesn't know that Greek capitals drop their accents and breathings, and
// may gain a diaeresis. Nor does it know that Turkish pairs I with ı, and İ with i.
fn with_plain_letters(folded: Str) -> Text {
  var plain = "", base = ' '
  for c in folded.chars {
    if unicode.category(c) != :nonspacing_mark {
      base = if c == 'ı' { 'i' } else { c }
      plain.push_char(base)
    } else if not (is_greek_letter(base) or base == 'i' and c == dot_above) {
      plain.push_char(c)
    }
  }

  plain
}

fn is_greek_letter(c: Char) -> Bool { unicode.is_letter(c) and unicode.script(c) == :greek }

fn is_visible(c: Char) -> Bool {
  not (is_gap(c) or c.is_unsafe_to_print() or unicode.is_default_ignorable(c))
}

// Unicode calls the blank Braille cell a symbol, but it shows as a space.
fn is_gap(c: Char) -> Bool { c.is_space() or c == blank_braille }
