// The names of funds and accounts.
import unicode

// Text that can't break a line of the journal, or act on a terminal.
pub fn is_plain(text: Str) -> Bool { not text.char_list().any(char => char.is_unsafe_to_print()) }

// Whether a spreadsheet would run a cell that holds this.
pub fn is_formula(text: Str) -> Bool { text.trim().get(0) is some('=' | '+' | '-' | '@') }

// A name has a cell of the journal to itself.
fn is_name(text: Str) -> Bool {
  is_plain(text) and not text.trim().is_empty() and not is_formula(text)
}

pub type Name = Text
  where is_name(it), "can't be blank, hold a control character, or begin with =, +, - or @"

const dot_above = "\u{307}"

// Two names are one fund just if they have the same key. Turkish pairs i with İ and ı with I, and
// other languages pair i with I. Nothing says which a name is in, so all four are one letter.
pub fn fund_key(name: Str) -> Text {
  key = unicode.name_key(name)
  if not key.contains("ı") and not key.contains(dot_above) { return key }

  // By now İ is an i and a dot, though an accent below the letter would come between the two.
  var plain = "", is_on_i = false
  for char in unicode.nfd(key.replace("ı", "i")).chars {
    if is_on_i and "{char}" == dot_above { continue }
    plain.push_char(char)
    is_on_i = char == 'i' or (is_on_i and goes_before_dot(char))
  }

  unicode.name_key(plain)
}

// Whether this is an accent that Unicode puts before a dot above, whichever was typed first.
fn goes_before_dot(char: Char) -> Bool {
  not unicode.nfd("{dot_above}{char}").starts_with(dot_above)
}

// Keeps "Water" and "water" from becoming two funds.
pub type Spellings { by_key: Map<Text, Name> = Map() }
  claim every key, name in @by_key { fund_key(name) == key }

pub fn Spellings.new() -> Spellings { Spellings {} }

pub fn Spellings.of(self, name: Str) -> Name? { @by_key.get(fund_key(name)) }

pub spec fn Spellings.has(self, spelling: Str) -> Bool {
  any _, name in @by_key { name == spelling }
}

// Whether every name that `before` knows is still spelled as it was.
pub spec fn Spellings.extends(self, before: Spellings) -> Bool {
  every key, name in before.by_key { @by_key.get(key) == name }
}

// Returns the name as it was first spelled.
pub fn Spellings.standardize(edit self, name: Name) -> Name {
  claim result == ((old self).of(name) else name) and @of(name) == result
  claim fund_key(result) == fund_key(name)
  claim @extends(old self)
  claim every spelling: Text {
    if @has(spelling) { spelling == name or (old self).has(spelling) }
  }

  @by_key.get_or_insert(fund_key(name), name)
}
