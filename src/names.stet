// The names of companies, people and share classes.
import json { Json }
import sql
import unicode
import server/http

// A name is only a label. Two people or two companies may have the same one.
pub type Name = Text where is_name(it), "must have 1 to 200 characters, and not be blank"

pub fn is_name(text: Str) -> Bool { text.char_count() <= 200 and not is_blank(text) }

pub fn is_blank(text: Str) -> Bool {
  text.chars.all(char => char.is_space() or is_invisible(char))
}

// `widen_class_name_key`, in database.stet, has to ignore the same characters.
fn is_invisible(char: Char) -> Bool {
  char is '\u{0}'..='\u{1f}' | '\u{7f}'..='\u{9f}' or unicode.is_default_ignorable(char)
}

// The body that adds or renames a company or a person.
pub data Named is Json { name: Name }

// It may be invisible, so that an entry which was stored with such a name can be found.
pub type SearchText = Text where is_search(it), "must have 1 to 200 characters, and not be blank"

pub fn is_search(text: Str) -> Bool {
  text.char_count() <= 200 and not unicode.trim(text).is_empty()
}

pub data Search is http.Query { name: SearchText? = none }

// Keeps the names that contain the text, in either case and however their accents were typed.
pub fn Search.narrow<T: sql.Named>(self, rows: sql.Rows<T>) -> sql.Rows<T> {
  part = @name else return rows
  rows.where("strpos({search_key("name")}, {search_key("{part}::text")}) > 0")
}

type Spelling {}
type SearchKey {}

// All spellings of a name have one key. It goes through capitals, since small letters such as σ and
// ς can share one. The accents come apart first, since an iota subscript only has a capital on its
// own. A change of case can leave an accent apart, so it normalizes after each. That's far slower
// than `lower`, so ASCII skips it. `widen_class_name_key`, in database.stet, has to ignore all that
// this does.
fn search_key(text: sql.Fragment<Spelling>) -> sql.Fragment<SearchKey> {
  """
    case when octet_length({text}) = char_length({text}) then lower({text})
    else normalize(
      replace(lower(normalize(upper(normalize({text}, nfkd)), nfkc)), 'ß', 'ss'), nfkc) end
    """
}
