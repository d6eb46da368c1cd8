// Reads the bookkeeper's list of the funds that exist, which has a name on each line.
import unicode
import ./designations { Funds }
import ./names { Name, Spellings, fund_key }

pub type Problem =
  | bad_name(line: Int)
  | repeated(line: Int, name: Text, first: Text)
  | no_general_fund(Text)

pub Problem is Shown {
  fn text(self) -> Text {
    match self {
      :bad_name(line) => "line {line}: {designations.Problem.bad_name.message}"
      :repeated(line, name, first) => "line {line}: {name} is already listed, as {first}"
      :no_general_fund(name) => "the general fund, {name}, isn't listed (see --general-fund)"
    }
  }
}

// Whether the list has this fund, spelled exactly so.
pub spec fn is_listed(list: Str, fund: Str) -> Bool {
  list.lines().any(line => unicode.trim(line) == fund)
}

pub fn parse(text: Str, general: Name) -> Funds {
  claim if succeeds { fund_key(result.general) == fund_key(general) }

  claim if succeeds {
    every fund: Text {
      if result.allows(fund) { is_listed(text, fund) }
    }
  }

  var spellings = Spellings()
  for at, line in text.lines() {
    written = unicode.trim(line)
    if written.is_empty() { continue }

    name = Name.of(written) else fail Problem.bad_name(at + 1)
    if spellings.of(name) is some(first) { fail Problem.repeated(at + 1, name, first) }
    _ = spellings.standardize(name)
  }

  Funds.listed(general, spellings) else fail Problem.no_general_fund(general)
}
