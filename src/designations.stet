// Reads what a donor meant a gift for, such as "Water=60%; School=40%".
import unicode
import ./closings { Successors }
import ./money { Money }
import ./names { Name, Spellings }
import ./shares { Share, are_proportions, cents_for, cents_in, is_within_a_cent }

pub table Problem   | message: Str {
  bad_name          | "a fund's name can't be blank, hold a control character, or begin with =, +, - or @"
  bad_part          | "write each fund with its amount, as in Water=60.00, or its percentage, as in Water=60%"
  mixed             | "the funds have a mix of amounts and percentages"
  wrong_percentages | "the funds' percentages don't add up to 100"
  wrong_amounts     | "the funds' amounts don't add up to the gift's amount less its cover"
}

// A fund that isn't on the list, as the file wrote it.
pub data Unlisted { name: Text }

// The funds on the list, or with no list those that have been named so far. `general` gets the
// gifts that name none.
pub type Funds { pub readonly general: Name, spellings: Spellings, has_list: Bool }
  claim @allows(@general)

// Whether a journal may have this fund, spelled exactly so.
pub spec fn Funds.allows(self, fund: Str) -> Bool { not @has_list or @spellings.has(fund) }

// Whether these are the funds of `before`, which only gain more if there's no list.
pub spec fn Funds.extends(self, before: Funds) -> Bool {
  @general == before.general
    and @spellings.extends(before.spellings)
    and @has_list == before.has_list
    and (not @has_list or identical(@spellings, before.spellings))
}

pub fn Funds.new(general: Name) -> Funds {
  claim result.general == general

  var spellings = Spellings()
  Funds { general: spellings.standardize(general), spellings, has_list: false }
}

// Returns none if the list lacks the general fund.
pub fn Funds.listed(general: Name, take list: Spellings) -> Funds? {
  Funds { general: try list.of(general), spellings: list, has_list: true }
}

pub fn Funds.is_unlisted(self, name: Str) -> Bool { @has_list and @spellings.of(name) is none }

// Divides `amount` as `designation` says, reading each closed fund's name as its successor's.
pub fn Funds.designate(
  edit self,
  amount: Money,
  designation: Str,
  successors: Successors,
) -> List<Share> {
  proved require amount >= 0
  claim if succeeds {
    cents_in(result) == amount.units and (amount == 0 or are_proportions(result))
  }

  claim if succeeds { result.all_distinct(share => share.fund) }
  claim if succeeds { @is_as_chosen(result, amount, designation, successors) }
  claim if succeeds { result.all(share => @allows(share.fund)) }
  claim if succeeds and not successors.is_closed(@general) {
    result.all(share => not successors.is_closed(share.fund))
  }

  claim @extends(old self)

  if designation.is_empty() { return [Share { fund: @general, amount }] }
  if not designation.has(';') and not designation.has('=') {
    return [Share { fund: @named(designation, successors), amount }]
  }

  parts = designation.split(';').map(part => unicode.trim(part))
  var written = List<Share>()
  for at, part in parts {
    invariant written.size == at
      and every i, share in written { @is_read_as(parts[i], share, successors) }
    invariant @extends(old self) and written.all(share => @allows(share.fund))
    invariant written.all(share => not successors.is_closed(share.fund))

    written.push(@parse_part(part, successors))
  }

  prove every fund: Text {
    cents_for(written, fund) == @chosen_for(parts, fund, successors)
  }

  percentages = parts.count(part => part.ends_with("%"))
  prove parts == designation.parts(';').map(part => unicode.trim(part))
  prove (percentages == parts.size) == parts.all(part => part.ends_with("%"))
  if percentages == 0 {
    return adding_up_to(amount, written) else fail Problem.wrong_amounts
  }

  if percentages < parts.size { fail Problem.mixed }
  per_hundred = adding_up_to(100, written) else fail Problem.wrong_percentages
  shares.divide(amount, per_hundred)
}

// Whether `given` has what the donor chose for each fund, and nothing for any other.
pub spec fn Funds.is_as_chosen(
  self,
  given: [Share],
  amount: Money,
  designation: Str,
  successors: Successors,
) -> Bool {
  opaque
  if not designation.has(';') and not designation.has('=') {
    return given is [share]
      and share.amount == amount
      and if designation.is_empty() {
        share.fund == @general
      } else {
        @is_name_for(designation, share.fund, successors)
      }
  }

  parts = designation.parts(';').map(part => unicode.trim(part))
  if parts.all(part => part.ends_with("%")) {
    every fund: Text {
      is_within_a_cent(
        cents_for(given, fund),
        amount.units,
        @chosen_for(parts, fund, successors),
        10_000,
      )
    }
  } else {
    every fund: Text {
      cents_for(given, fund) == @chosen_for(parts, fund, successors)
    }
  }
}

// The cents, or the hundredths of a percent, in all the parts that name `fund`, or one whose place
// it has.
spec fn Funds.chosen_for(self, parts: [Str], fund: Str, successors: Successors) -> Int {
  parts.sum(part => if @is_name_for(part.cut('=').0, fund, successors) {
    hundredths_in(part)
  } else {
    0
  })
}

spec fn Funds.is_name_for(self, text: Str, fund: Str, successors: Successors) -> Bool {
  @spellings.of(successors.in_place_of(unicode.trim(text))) is some(name) and name == fund
}

spec fn hundredths_in(part: Str) -> Int {
  Money.read((part.cut('=').1 else "").trim_suffix("%").trim())?.units else 0
}

spec fn Funds.is_read_as(self, part: Str, share: Share, successors: Successors) -> Bool {
  @is_name_for(part.cut('=').0, share.fund, successors)
    and share.amount.units == hundredths_in(part)
}

// Reads "Water=60.00", or "Water=60%" as 60.00 out of every 100.00.
fn Funds.parse_part(edit self, part: Str, successors: Successors) -> Share {
  claim if succeeds { result.amount >= 0 and @is_read_as(part, result, successors) }
  claim if succeeds {
    @allows(result.fund) and not successors.is_closed(result.fund)
  }

  claim @extends(old self)

  (name, some(number)) = part.cut('=') else fail Problem.bad_part
  amount = money.parse(number.trim_suffix("%").trim()) else fail Problem.bad_part
  if amount < 0 { fail Problem.bad_part }
  Share { fund: @named(name, successors), amount }
}

fn Funds.named(edit self, text: Str, successors: Successors) -> Name {
  written = successors.in_place_of(unicode.trim(text))
  if @has_list {
    return @spellings.of(written) else fail Unlisted { name: written }
  }

  name = Name.of(written) else fail Problem.bad_name
  @spellings.standardize(name)
}

// Returns one share for each fund, or none if they don't add up to `total`.
fn adding_up_to(total: Money, written: [Share]) -> List<Share>? {
  proved require total >= 0 and every share in written { share.amount >= 0 }
  claim if result is some(parts) {
    cents_in(parts) == total.units and (total == 0 or are_proportions(parts))
  }

  claim if result is some(parts) {
    parts.all_distinct(part => part.fund)
      and every fund: Text { cents_for(parts, fund) == cents_for(written, fund) }
  }

  claim if result is some(parts) {
    every part in parts { written.any(share => share.fund == part.fund) }
  }

  if written.sum(share => i128(share.amount.units)) != total.units { return none }
  shares.total_by_fund(written)
}
