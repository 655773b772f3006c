// What people type. A form shows the message that follows each `where`.
import unicode

pub type ItemName = Text where is_filled(it, 80), "Say what it is, in up to 80 characters."
pub type Location = Text where is_filled(it, 120), "Say where it is, in up to 120 characters."
pub type Purpose = Text where is_filled(it, 120), "Say which run it's for, in up to 120 characters."
pub type Reason = Text where is_filled(it, 200), "Say why, in up to 200 characters."
pub type Note = Text where it.char_count() <= 200, "Keep the note to 200 characters."
pub type Quantity = Int where 1 <= it <= 9_999, "Enter a whole number from 1 to 9,999."

pub table Kind | label: Str {
  tool         | "Tool"
  part         | "Part"
}

pub fn is_filled(text: Str, max_characters: Int) -> Bool {
  not unicode.trim_where(text, is_invisible).is_empty()
    and not text.contains(right_to_left_override)
    and text.char_count() <= max_characters
}

// Two people's names count as the same if they have the same key.
pub fn name_key(name: Str) -> Text {
  seen = unicode.split_where(name, it => is_invisible(it) and not it.is_space()).join("")
  unicode.name_key(unicode.words(seen).join(" "))
}

// After this, 12 is drawn as 21.
const right_to_left_override = "\u{202e}"

fn is_invisible(character: Char) -> Bool {
  character == ' ' or not unicode.is_printable(character) or unicode.is_default_ignorable(character)
}
