// The names of funds and accounts.
import unicode

// Text that can't break a line of the journal, or act on a terminal.
pub fn is_plain(text: Str) -> Bool { not text.char_list().any(char => char.is_unsafe_to_print()) }

// A name has a cell of the journal to itself, where a spreadsheet mustn't take it for a formula.
fn is_name(text: Str) -> Bool {
  is_plain(text) and text.trim().get(0) is some(first) and first is not '=' | '+' | '-' | '@'
}

pub type Name = Text
  where is_name(it), "can't be blank, hold a control character, or begin with =, +, - or @"

// Keeps "Water" and "water" from becoming two funds.
pub type Spellings { by_key: Map<Text, Name> = Map() }

pub fn Spellings.new() -> Spellings { Spellings {} }

// Returns the name as it was first spelled.
pub fn Spellings.standardize(edit self, name: Name) -> Name {
  @by_key.get_or_insert(unicode.name_key(name), name)
}
