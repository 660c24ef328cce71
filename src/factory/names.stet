// What things in the factory are called.
import error
import unicode

const id_characters = ascii_set_where(c => c is 'a'..='z' | 'A'..='Z' | '0'..='9' | '-' | '_')

// What's on the label of a machine, a route, a carrier or a sheet. It can go in a URL as it is.
pub type Id = Text where is_id(it), "must be 1 to 64 letters, digits, - or _"

// The name of a step or of a group of machines, in any language. The type checks nothing, since
// composing can take a name that an earlier build saved over the bound. A name is composed by
// `Spelling.name` or by a saved type's `upgrade`, and a new one is bounded by `Spelling.new_name`.
pub type Name = Text

// A name as a client sent it, which can't be compared with a Name until it has been made one. Its
// bound is the same however it's spelled, and admits every name that any build has saved.
pub type Spelling = distinct Text
  where 1 <= unicode.grapheme_count(Str(it)) <= 64, "must be 1 to 64 characters"

// Composes it, as in Unicode's NFC, so that names that are the same are equal.
pub fn Spelling.name(self) -> Name { unicode.nfc(Str(self)) }

// The name for something that's being defined. This bound counts each accent that can't be
// composed, which Spelling's doesn't.
pub fn Spelling.new_name(self, field: Str) -> Name {
  claim fails == (@name().char_count() > 64)
  claim if succeeds { result == @name() }

  name = @name()
  if name.char_count() > 64 {
    fail error.with_field(error.bad_request("must be 1 to 64 characters"), field)
  }

  name
}

fn is_id(text: Str) -> Bool {
  1 <= text.size <= 64 and text.bytes.all(c => id_characters.has(c))
}

expect is_id("CST-01_a") and is_id("a".repeat(64))
expect not is_id(each("", "a/b", "..", "a b", "세정", "a".repeat(65)))
