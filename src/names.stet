// Names that people type, such as a field's or a crop's.
import unicode

pub type Name = Text where not it.is_blank(), "can't be blank"

// Two names are the same if they differ only in case, or in spaces at either end.
pub fn key(name: Str) -> Text { unicode.name_key(name) }
