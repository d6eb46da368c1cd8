// The funds that --close has closed, and those that take their place.
import time
import unicode { name_key }
import ./designations { Funds }
import ./names { Name }

// The names are spelled as they were typed.
pub data Closing { date: time.Date, fund: Name, successor: Name }

pub type Problem =
  | bad_form(value: Text)
  | bad_date(value: Text, date: Text)
  | bad_name(value: Text, name: Text)
  | unlisted(value: Text, name: Text)
  | general_fund(value: Text, name: Text)
  | closed_twice(name: Text)
  | circle(names: List<Text>)

pub Problem is Shown {
  fn text(self) -> Text {
    match self {
      :bad_form(value) =>
        "--close \"{value}\": write DATE:FUND=SUCCESSOR, as in 2027-03-01:Roof=Building"
      :bad_date(value, date) => "--close \"{value}\": \"{date}\" isn't a date such as 2027-03-01"
      :bad_name(value, name) =>
        "--close \"{value}\": no gift could name \"{name}\", since a fund's name can't be blank, "
          + "hold ; or = or a control character, or begin with +, - or @"
      :unlisted(value, name) => "--close \"{value}\": \"{name}\" isn't on the list of funds"
      :general_fund(value, name) =>
        "--close \"{value}\": {name} is the general fund, which can't be closed"
      :closed_twice(name) => "--close: {name} is closed twice"
      :circle([name]) => "--close: {name} can't be its own successor"
      :circle(names) => "--close: the closings of these funds form a circle: {names.join(", ")}"
    }
  }
}

// If a fund's successor closes too, that closing is earlier in the list, whatever its date.
pub type Closings { list: List<Closing> = [] }

pub fn parse(values: [Text], funds: Funds) -> Closings {
  Closings(values.map(value => parse_closing(value, funds)))
}

fn parse_closing(value: Str, funds: Funds) -> Closing {
  (day, some(both)) = value.cut(':') else fail Problem.bad_form(value)
  (first, some(second)) = both.cut('=') else fail Problem.bad_form(value)
  date = time.Date.parse(day) else fail Problem.bad_date(value, day)
  fund = parse_name(first, value, funds)
  if name_key(fund) == name_key(funds.general) { fail Problem.general_fund(value, fund) }
  Closing { date, fund, successor: parse_name(second, value, funds) }
}

fn parse_name(text: Str, value: Str, funds: Funds) -> Name {
  written = unicode.trim(text)
  name = Name.of(written) else fail Problem.bad_name(value, written)
  if name.has(';') or name.has('=') { fail Problem.bad_name(value, name) }
  if funds.is_unlisted(name) { fail Problem.unlisted(value, name) }
  name
}

pub fn Closings.new(given: [Closing]) -> Closings {
  var waiting = Map<Text, Closing>()
  for closing in given {
    if waiting.has(name_key(closing.fund)) { fail Problem.closed_twice(closing.fund) }
    waiting[name_key(closing.fund)] = closing
  }

  var list = List<Closing>()
  for closing in given {
    list.append(take_chain(closing.fund, edit waiting).reversed())
  }

  Closings { list }
}

// Removes the closing of `first`, then its successor's and so on, for as long as they're waiting.
fn take_chain(first: Str, edit waiting: Map<Text, Closing>) -> List<Closing> {
  var chain = List<Closing>(), next = name_key(first)
  while waiting.swap_remove(next) is some(closing) {
    next = name_key(closing.successor)
    chain.push(closing)
  }

  if chain.find_where(closing => name_key(closing.fund) == next) is some(at) {
    fail Problem.circle(chain[at..].map(closing => "{closing.fund}"))
  }

  chain
}

// The funds that are closed on one day, each with the open fund that has its place.
pub type Successors { by_key: Map<Text, Name> = Map() }

pub fn Successors.new() -> Successors { Successors {} }

// A fund that's open has its own place.
pub fn Successors.in_place_of(self, name: Str) -> Str {
  if @by_key.is_empty() { return name }
  @by_key.get(name_key(name)) else name
}

pub fn Closings.on(self, date: time.Date) -> Successors {
  var by_key = Map<Text, Name>()
  for closing in @list {
    if closing.date > date { continue }
    successor = by_key.get(name_key(closing.successor)) else closing.successor
    by_key[name_key(closing.fund)] = successor
  }

  Successors { by_key }
}
