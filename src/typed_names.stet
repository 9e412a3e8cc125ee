// Comparing the names that people type, of dogs, kennels and each other, as a reader would.
import unicode
import ../share/dog_profile { Profile }

// Two dogs may share a name, but not a kennel as well. So profiles with equal keys are of one dog.
pub fn dog_key(dog: Profile) -> (Text, Text) { (name_key(dog.name), name_key(dog.kennel)) }

// Leaves out what a reader wouldn't notice: case, extra spaces, invisible characters, and the style
// of an apostrophe.
pub fn name_key(typed: Str) -> Text {
  visible = unicode.split_where(typed, unicode.is_default_ignorable).join("")
  key = unicode.name_key(unicode.words(visible).join(" "))
  unicode.split_where(key, is_apostrophe).join("'")
}

// The straight one, a phone's two curls, the modifier letter, and the acute and grave accents.
fn is_apostrophe(character: Char) -> Bool {
  character is '\u{27}' | '\u{2018}' | '\u{2019}' | '\u{2bc}' | '\u{b4}' | '\u{60}'
}
