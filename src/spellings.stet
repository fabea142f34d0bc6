// Says which spellings are the same name, for a group or a custodian.
import unicode

// Names are compared and sorted by this. It ignores case and the white space around a name, and
// counts any run of white space inside it as one plain space.
pub fn key(name: Str) -> Text { unicode.name_key(unicode.words(name).join(" ")) }

// Treats names that have the same key as the first that was seen.
pub type Spellings { by_key: Map<Text, Text> }

pub fn Spellings.new() -> Spellings { Spellings { by_key: Map() } }

pub fn Spellings.usual(edit self, name: Str) -> Text {
  @by_key.get_or_insert(key(name), unicode.trim(name))
}
