// Members can't see addresses, so a name is all that tells two people apart.
import unicode

// Names are the same if they differ only in case, in spaces at the ends, or in repeated spaces.
pub fn key_of(name: Str) -> Text { unicode.name_key(unicode.words(name).join(" ")) }
