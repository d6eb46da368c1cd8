// The funds that --close has closed, and those that take their place.
import time
import unicode
import ./designations { Funds }
import ./names { Name, fund_key }

part proofs/closings

// The names are spelled as they were typed.
pub data Closing { date: time.Date, fund: Name, successor: Name }

pub type Problem =
  | bad_form(value: Text)
  | bad_date(value: Text, date: Text)
  | bad_name(value: Text, name: Text)
  | unlisted(value: Text, name: Text)
  | general_fund(value: Text, name: Text)
  | closed_twice(name: Text)
  | circle(names: List<Text>)

pub Problem is Shown {
  fn text(self) -> Text {
    match self {
      :bad_form(value) =>
        "--close \"{value}\": write DATE:FUND=SUCCESSOR, as in 2027-03-01:Roof=Building"
      :bad_date(value, date) => "--close \"{value}\": \"{date}\" isn't a date such as 2027-03-01"
      :bad_name(value, name) =>
        "--close \"{value}\": no gift could name \"{name}\", since a fund's name can't be blank, "
          + "hold ; or = or a control character, or begin with +, - or @"
      :unlisted(value, name) => "--close \"{value}\": \"{name}\" isn't on the list of funds"
      :general_fund(value, name) =>
        "--close \"{value}\": {name} is the general fund, which can't be closed"
      :closed_twice(name) => "--close: {name} is closed twice"
      :circle([name]) => "--close: {name} can't be its own successor"
      :circle(names) => "--close: the closings of these funds form a circle: {names.join(", ")}"
    }
  }
}

pub type Closings { list: List<Closing> }
  claim @list.all_distinct(closing => fund_key(closing.fund))
  claim have_successors_first(@list)

// If a fund's successor closes too, that closing comes first, whatever its date.
spec fn have_successors_first(list: [Closing]) -> Bool {
  every at, closing in list {
    every before in list[..=at] { fund_key(before.successor) != fund_key(closing.fund) }
  }
}

pub spec fn Closings.is_closed(self, fund: Str, date: time.Date) -> Bool {
  @list.any(closing => fund_key(closing.fund) == fund_key(fund) and closing.date <= date)
}

pub spec fn Closings.ever_closes(self, fund: Str) -> Bool {
  @list.any(closing => fund_key(closing.fund) == fund_key(fund))
}

pub fn parse(values: [Text], funds: Funds) -> Closings {
  claim if succeeds { not result.ever_closes(funds.general) }

  Closings(values.map(value => parse_closing(value, funds)))
}

fn parse_closing(value: Str, funds: Funds) -> Closing {
  claim if succeeds { fund_key(result.fund) != fund_key(funds.general) }

  (day, some(both)) = value.cut(':') else fail Problem.bad_form(value)
  (first, some(second)) = both.cut('=') else fail Problem.bad_form(value)
  date = time.Date.parse(day) else fail Problem.bad_date(value, day)
  fund = parse_name(first, value, funds)
  if fund_key(fund) == fund_key(funds.general) { fail Problem.general_fund(value, fund) }
  Closing { date, fund, successor: parse_name(second, value, funds) }
}

fn parse_name(text: Str, value: Str, funds: Funds) -> Name {
  written = unicode.trim(text)
  name = Name.of(written) else fail Problem.bad_name(value, written)
  if name.has(';') or name.has('=') { fail Problem.bad_name(value, name) }
  if funds.is_unlisted(name) { fail Problem.unlisted(value, name) }
  name
}

pub fn Closings.new(given: [Closing]) -> Closings {
  // No closing is lost or made up.
  claim if succeeds {
    given.all(closing => result.list.has(closing))
      and result.list.all(closing => given.has(closing))
  }

  // By their funds' keys, the closings that have no place in `list` yet.
  var unplaced = Map<Text, Closing>()
  for at, closing in given {
    invariant are_by_fund(unplaced) and every _, each in unplaced { given.has(each) }
    invariant every each in given[..at] { unplaced.get(fund_key(each.fund)) == each }

    if unplaced.has(fund_key(closing.fund)) { fail Problem.closed_twice(closing.fund) }
    unplaced[fund_key(closing.fund)] = closing
  }

  var list = List<Closing>()
  for at, closing in given {
    invariant are_by_fund(unplaced) and every _, each in unplaced { given.has(each) }
    invariant every each in given { list.has(each) or unplaced.get(fund_key(each.fund)) == each }
    invariant every each in given[..at] { not unplaced.has(fund_key(each.fund)) }
    invariant every each in list { given.has(each) and is_done(each, unplaced) }
    invariant list.all_distinct(each => fund_key(each.fund)) and have_successors_first(list)

    list.append(take_chain(closing.fund, edit unplaced).reversed())
  }

  Closings { list }
}

// Removes the closing of `first`, then its successor's and so on, for as long as they're unplaced.
fn take_chain(first: Str, edit unplaced: Map<Text, Closing>) -> List<Closing> {
  proved require are_by_fund(unplaced)
  claim if succeeds {
    is_taken(result, old unplaced, unplaced) and not unplaced.has(fund_key(first))
  }

  claim if succeeds {
    result.all(closing => is_done(closing, unplaced)) and have_successors_first(result.reversed())
  }

  var chain = List<Closing>(), next = fund_key(first)
  while unplaced.swap_remove(next) is some(closing) {
    invariant is_taken(chain, old unplaced, unplaced)
    invariant fund_key(first) == if chain.is_empty() { next } else { fund_key(chain[0].fund) }
    invariant every i in 0..chain.size {
      fund_key(chain[i].successor)
        == if i + 1 < chain.size { fund_key(chain[i + 1].fund) } else { next }
    }

    next = fund_key(closing.successor)
    chain.push(closing)
  }

  if chain.find_where(closing => fund_key(closing.fund) == next) is some(at) {
    fail Problem.circle(chain[at..].map(closing => "{closing.fund}"))
  }

  chain
}

// The funds that are closed on one day, each with the open fund that has its place.
pub type Successors { by_key: Map<Text, Name> = Map() }
  claim every _, successor in @by_key { not @by_key.has(fund_key(successor)) }

pub spec fn Successors.is_closed(self, fund: Str) -> Bool { @by_key.has(fund_key(fund)) }

pub fn Successors.new() -> Successors { Successors {} }

// A fund that's open has its own place.
pub fn Successors.in_place_of(self, name: Str) -> Str {
  claim not @is_closed(result) and (@is_closed(name) or result == name)

  if @by_key.is_empty() { return name }
  @by_key.get(fund_key(name)) else name
}

pub fn Closings.on(self, date: time.Date) -> Successors {
  claim every fund: Text { result.is_closed(fund) == @is_closed(fund, date) }

  // A closed fund's gifts go wherever its successor's do.
  claim every closing in @list {
    closing.date > date or result.in_place_of(closing.fund) == result.in_place_of(closing.successor)
  }

  var by_key = Map<Text, Name>()
  for at, closing in @list {
    invariant every key: Text {
      by_key.has(key) == @list[..at].any(each => fund_key(each.fund) == key and each.date <= date)
    }

    invariant every _, successor in by_key {
      not by_key.has(fund_key(successor)) and @list[..at].any(each => each.successor == successor)
    }

    invariant every each in @list[..at] {
      each.date > date
        or by_key.get(fund_key(each.fund))
          == (by_key.get(fund_key(each.successor)) else each.successor)
    }

    if closing.date > date { continue }
    successor = by_key.get(fund_key(closing.successor)) else closing.successor
    by_key[fund_key(closing.fund)] = successor
  }

  Successors { by_key }
}
