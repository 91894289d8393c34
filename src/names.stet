// Names that people type or paste, such as a field's or a crop's.
import unicode

pub type Name = Text where it.chars.any(c => is_visible(c)), "can't be blank"

// Two names are the same if they differ only in case, in the spaces around their words, or in
// characters that can't be seen.
pub fn key(name: Str) -> Text {
  var seen = ""
  for c in name.chars {
    if is_visible(c) or c.is_space() { seen.push_char(c) }
  }

  unicode.name_key(unicode.words(seen).join(" "))
}

fn is_visible(c: Char) -> Bool {
  not (c.is_space() or c.is_unsafe_to_print() or unicode.is_default_ignorable(c))
}
