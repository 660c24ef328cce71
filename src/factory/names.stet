// What things in the factory are called.

const id_characters = ascii_set_where(c => c is 'a'..='z' | 'A'..='Z' | '0'..='9' | '-' | '_')

// What's on the label of a machine, a route, a carrier or a sheet. It can go in a URL as it is.
pub type Id = Text where is_id(it), "must be 1 to 64 letters, digits, - or _"

// The name of a step or of a group of machines, in any language.
pub type Name = Text where 1 <= it.char_count() <= 64, "must be 1 to 64 characters"

fn is_id(text: Str) -> Bool {
  1 <= text.size <= 64 and text.bytes.all(c => id_characters.has(c))
}

expect is_id("CST-01_a") and is_id("a".repeat(64))
expect not is_id(each("", "a/b", "..", "a b", "세정", "a".repeat(65)))
