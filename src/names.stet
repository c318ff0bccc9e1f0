// The names of companies, people and share classes.
import json { Json }
import unicode
import server/http

// A name is only a label. Two people or two companies may have the same one.
pub type Name = Text where is_name(it), "must have 1 to 200 characters, and not be blank"

pub fn is_name(text: Str) -> Bool {
  text.char_count() <= 200 and not unicode.trim(text).is_empty()
}

// The body that adds or renames a company or a person.
pub data Named is Json { name: Name }

// Narrows a list to the names that contain this text, in either case.
pub data Search is http.Query { name: Name? = none }
