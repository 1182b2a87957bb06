// The names in one of the rulebook's tables, found by any spelling that counts as the same. Callers
// pass the name's `spelling_key`, which is costly enough to work out just once.
import ./spelling { spelling_key }

pub type NameIndex { by_key: Map<Text, Text> }
  claim every key, name in @by_key { spelling_key(name) == key }

pub fn NameIndex.new() -> NameIndex { NameIndex { by_key: Map() } }

// The name was added in just this spelling.
pub spec fn NameIndex.lists(self, name: Str) -> Bool { @by_key.get(spelling_key(name)) == name }

pub fn NameIndex.is_taken(self, key: Str) -> Bool { @by_key.has(key) }

// The name that has this key, spelled as it was added.
pub fn NameIndex.spelling(self, key: Str) -> Text? { @by_key.get(key) }

pub fn NameIndex.add(edit self, take key: Text, name: Str) {
  proved require key == spelling_key(name) and not @is_taken(key)
  claim every other: Text { @lists(other) == (other == name or (old self).lists(other)) }

  @by_key[key] = name
}
