// Says which spellings are the same name, for a group or a custodian.
import unicode

// Names are compared and sorted by this. It ignores case and the white space around a name, and
// counts any run of white space inside it as one plain space.
pub fn key(name: Str) -> Text {
  if is_plain(name) { return unicode.name_key(name) }
  unicode.name_key(unicode.words(name).join(" "))
}

// Most names are printable ASCII with single spaces, and needn't be taken apart.
fn is_plain(name: Str) -> Bool {
  name.bytes.all(byte => ' ' <= byte <= '~') and not name.contains("  ")
}

test "the shortcut for a plain name gives the same key" (name: Text) {
  expect key(name) == unicode.name_key(unicode.words(name).join(" "))
}

// Treats names that have the same key as the first that was seen.
pub type Spellings { by_key: Map<Text, Text> }

pub fn Spellings.new() -> Spellings { Spellings { by_key: Map() } }

pub fn Spellings.usual(edit self, name: Str) -> Text {
  @by_key.get_or_insert(key(name), unicode.trim(name))
}
