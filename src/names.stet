import unicode

// A name is only a label. Two people or two companies may have the same one.
pub type Name = Text where is_name(it), "must have 1 to 200 characters, and not be blank"

pub fn is_name(text: Str) -> Bool {
  text.char_count() <= 200 and not unicode.trim(text).is_empty()
}
