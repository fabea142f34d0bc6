import unicode

// Treats names that differ only in case or in the spaces around them as the first that was seen.
pub type Spellings { by_key: Map<Text, Text> }

pub fn Spellings.new() -> Spellings { Spellings { by_key: Map() } }

pub fn Spellings.usual(edit self, name: Str) -> Text {
  @by_key.get_or_insert(unicode.name_key(name), unicode.trim(name))
}
