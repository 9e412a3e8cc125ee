// What a handler says about a dog. It's saved, and a form shows the message after each `where`.
pub type DogName = Text
  where not it.is_blank() and it.char_count() <= 40, "Enter a name of up to 40 characters."

pub type Kennel = Text where it.char_count() <= 20, "Keep the kennel to 20 characters."

// A session's note has the same limit.
pub type Note = Text where it.char_count() <= 300, "Keep the note to 300 characters."

pub data Profile { name: DogName, kennel: Kennel = "", note: Note = "" }

// Two dogs may share a name, so screens and mail name a dog in this way.
pub fn Profile.name_and_kennel(self) -> Text {
  if @kennel.is_blank() { @name } else { "{@name} from kennel {@kennel}" }
}
