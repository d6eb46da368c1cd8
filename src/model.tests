// A slow model of the program, which moves one cent at a time. It writes payout files as text,
// reads the journal as text, and shares no code with the program.

type Cents = Int where 0 <= it <= 30
type GiftNumber = Int where 0 <= it <= 2

// There are few funds, so that a gift often names one twice.
table Spelling | text: Str {
  upper_a      | "A"
  upper_b      | "B"
  upper_c      | "C"
  lower_a      | "a"
  general      | "general"
}

data Part { fund: Spelling, weight: Cents }
type Parts = List<Part> where 1 <= it.size <= 4

type Designation =
  | amounts(Parts)
  | percentages(Parts, Cents)
  | one_fund(Spelling, Cents)
  | blank(Cents)

type Step =
  | gift(designation: Designation, cover: Cents)
  | fee(cents: Cents, is_returned: Bool, gift: GiftNumber?)
  | refund(cents: Cents, gift: GiftNumber)
  | reserve(cents: i8)

type Steps = List<Step> where it.size <= 12

// What one payout holds. If `is_same_day`, it has the date of the one before it.
data Plan { steps: Steps, is_same_day: Bool = false, has_gifts_last: Bool = false }
pub type Plans = List<Plan> where it.size <= 5

// Cents by account and fund. A fund's name is in capitals, and no total is zero.
pub type Debits = Map<(Text, Text), Int>

// Each list has an item for each fund, in the order that the donor first named them.
type ModelGift {
  funds: List<Text>,
  given: List<Int>,
  cover: List<Int>,
  given_back: List<Int>,
  cover_back: List<Int>,
}

// One payout's file, and the debits that it should lead to.
pub data ModelPayout {
  id: Text,
  day: Int,
  lines: List<Text> = [],
  deposit: Int = 0,
  raised: Map<Text, Int> = Map(),
  debits: Debits = Map(),
  held_lines: Int = 0,
}

fn dollars(cents: Int) -> Text {
  "{if cents < 0 { "-" } else { "" }}{cents.abs() / 100}.{(cents.abs() % 100).zero_pad(2)}"
}

// Gives each cent to the fund that's furthest below its exact part.
fn spread(cents: Int, weights: [Int]) -> List<Int> {
  var parts = weights.map(_ => 0)
  for _ in 0..cents.abs() {
    excess = List.filled_by(weights.size, i => parts[i] * weights.sum() - cents.abs() * weights[i])
    parts[excess.find_min_by(each => each) else panic("there are funds")] += 1
  }

  parts.map(part => part * cents.sign())
}

// Takes each cent from the fund that would owe it soonest, of those still below their exact part.
fn take_back(cents: Int, received: [Int], edit back: List<Int>) -> List<Int> {
  (whole, goal) = (received.sum(), back.sum() + cents)
  var taken = received.map(_ => 0)
  for reached in 1..=whole {
    for i, part in received {
      if back.sum() < goal
          and back[i] * whole < goal * part
          and (back[i] + 1) * whole <= reached * part {
        back[i] += 1
        taken[i] += 1
      }
    }
  }

  taken
}

fn weights_by_fund(parts: [Part], weights: [Int]) -> Map<Text, Int> {
  var totals = Map<Text, Int>()
  for i, part in parts {
    totals.get_or_insert(part.fund.text.upper_ascii(), 0) += weights[i]
  }

  totals
}

fn cell_for(parts: [Part], weights: [Int], unit: Str) -> Text {
  List.filled_by(parts.size, i => "{parts[i].fund.text}={dollars(weights[i])}{unit}").join(";")
}

// Returns a gift's `funds` cell, and the cents that each fund should get. No gift is for nothing.
fn Designation.written(self) -> (Text, Map<Text, Int>) {
  match self {
    :blank(cents) => ("", Map.of_pairs([("GENERAL", cents + 1)]))
    :one_fund(fund, cents) => (fund.text, Map.of_pairs([(fund.text.upper_ascii(), cents + 1)]))
    :amounts(parts) => {
      var cents = parts.map(part => Int(part.weight))
      if cents.sum() == 0 { cents[0] = 1 }
      (cell_for(parts, cents, ""), weights_by_fund(parts, cents))
    }
    :percentages(parts, cents) => {
      whole = max(parts.sum(part => Int(part.weight)), 1)
      var hundredths = parts.map(part => part.weight * 10_000 / whole)
      hundredths[0] += 10_000 - hundredths.sum()
      weights = weights_by_fund(parts, hundredths)
      var given = Map<Text, Int>()
      for i, part in spread(cents + 1, weights.values()) { given[weights.keys()[i]] = part }
      (cell_for(parts, hundredths, "%"), given)
    }
  }
}

fn ModelPayout.write(edit self, kind: Str, cents: Int, last_cells: Str, id: Text? = none) {
  @lines.push("{kind},{id else "{@id}-{@lines.size}"},,{dollars(cents)},{last_cells}")
  @deposit += cents
}

fn ModelPayout.debit(edit self, account: Str, fund: Str, cents: Int) {
  @debits.get_or_insert((account, fund), 0) += cents
}

fn ModelPayout.debit_funds(edit self, account: Str, funds: [Text], parts: [Int]) {
  for i, cents in parts { @debit(account, funds[i], cents) }
}

fn ModelPayout.hold(edit self, cents: Int) {
  @debit("review", "", cents)
  @held_lines += 1
}

fn ModelPayout.give(edit self, designation: Designation, cover: Int, edit gifts: List<ModelGift>) {
  (cell, by_fund) = designation.written()
  (funds, given) = (by_fund.keys(), by_fund.values())
  @write("gift", given.sum() + cover, ",{cell},{dollars(cover)}", "g{gifts.size}")
  @debit_funds("gifts", funds, given.map(cents => -cents))
  @debit_funds("cover", funds, spread(-cover, given))
  for fund, cents in by_fund { @raised.get_or_insert(fund, 0) += cents }

  zeros = given.map(_ => 0)
  gifts.push(ModelGift {
    funds,
    given,
    cover: spread(cover, given),
    given_back: zeros,
    cover_back: zeros,
  })
}

fn ModelPayout.refund(edit self, cents: Int, number: Int, edit gifts: List<ModelGift>) {
  @write("refund", -cents, "g{number},,")
  if number >= gifts.size { return @hold(cents) }
  edit gift = gifts[number]
  from_given = min(cents, gift.given.sum() - gift.given_back.sum())
  if cents - from_given > gift.cover.sum() - gift.cover_back.sum() { return @hold(cents) }

  @debit_funds("refunds", gift.funds, take_back(from_given, gift.given, edit gift.given_back))
  @debit_funds(
    "refunds",
    gift.funds,
    take_back(cents - from_given, gift.cover, edit gift.cover_back),
  )
}

// Adds all but the gifts, which are there already.
fn ModelPayout.finish(edit self, plan: Plan, edit gifts: List<ModelGift>) {
  var common_fees = 0
  gift_lines = @lines.size
  for step in plan.steps {
    match step {
      :gift(_, _) => {}
      :fee(size, is_returned, gift) => {
        cents: Int = if is_returned { -size } else { size }
        @write("fee", -cents, if gift is some(number) { "g{number},," } else { ",," })
        match gift {
          none => common_fees += cents
          some(number) if number < gifts.size =>
            @debit_funds("fees", gifts[number].funds, spread(cents, gifts[number].given))
          else => @hold(cents)
        }
      }
      :refund(cents, gift) => @refund(cents + 1, gift, edit gifts)
      :reserve(cents) => {
        @write("reserve", cents, ",,")
        @debit("reserve", "", -Int(cents))
      }
    }
  }

  if @raised.is_empty() {
    @debit("fees", "GENERAL", common_fees)
  } else {
    @debit_funds("fees", @raised.keys(), spread(common_fees, @raised.values()))
  }

  @debit("bank", "", @deposit)
  @debits.retain((_, cents) => cents != 0)
  @lines.push("deposit,{@id},2027-01-0{@day},{dollars(@deposit)},,,")
  if plan.has_gifts_last { @lines = @lines[gift_lines..] + @lines[..gift_lines] }
}

// Returns the payouts in the order of their entries. Their ids rise within a day, and fall from one
// day to the next.
pub fn payouts_for(plans: Plans) -> List<ModelPayout> {
  var payouts = List<ModelPayout>(), gifts = List<ModelGift>(), last_day = 1
  for i, plan in plans {
    if not plan.is_same_day { last_day += 1 }
    payouts.push(ModelPayout { id: "d{9 - last_day}{i}", day: last_day })
  }

  for day in 1..=last_day {
    for i, plan in plans {
      if payouts[i].day != day { continue }
      for step in plan.steps {
        if step is :gift(designation, cover) { payouts[i].give(designation, cover, edit gifts) }
      }
    }

    for i, plan in plans {
      if payouts[i].day == day { payouts[i].finish(plan, edit gifts) }
    }
  }

  payouts
}

// A gift in four parts, and what's charged to it the next day. Generated plans seldom have so much
// happen to one gift.
pub data BusyGift {
  parts: [Part; 4],
  by_percentage: Cents?,
  cover: Cents,
  fee: Cents,
  refunds: [Cents; 3],
  other_gift: Part,
}

pub fn BusyGift.plans(self) -> Plans {
  parts: Parts = copy @parts[..]
  designation: Designation = if @by_percentage is some(cents) {
    :percentages(parts, cents)
  } else {
    :amounts(parts)
  }

  other = Step.gift(:one_fund(@other_gift.fund, @other_gift.weight), 0)
  charges = [Step.fee(@fee, false, 0)] + @refunds.map(cents => Step.refund(cents, 0))
  [
    Plan { steps: [:gift(designation, @cover), other, :fee(@fee, false, none)] },
    Plan { steps: charges },
  ]
}

// A bookkeeper's list, with a listing for each of `all_funds`. Its lines are in order of `rank`.
pub data FundList { listings: [Listing; 5], has_mark: Bool, is_crlf: Bool }
data Listing { is_lower: Bool, is_padded: Bool, rank: u8 }

const all_funds: List<Text> = ["A", "B", "C", "GENERAL", "NEVER, NAMED"]

fn FundList.spelling_of(self, fund: Str) -> Text {
  at = all_funds.find(fund.upper_ascii()) else panic("expected one of the model's funds")
  if @listings[at].is_lower { fund.lower_ascii() } else { fund.upper_ascii() }
}

pub fn FundList.written(self, left_out: Text?) -> Text {
  var lines = List<Text>()
  for at in List.filled_by(all_funds.size, i => i).sorted_by(i => @listings[i].rank) {
    if all_funds[at] == left_out { continue }
    name = @spelling_of(all_funds[at])
    if @listings[at].is_padded { lines.append([" {name}  ", ""]) } else { lines.push(name) }
  }

  (if @has_mark { "\u{feff}" } else { "" }) + lines.join(if @is_crlf { "\r\n" } else { "\n" })
}

// Returns the same journal, but with each fund spelled as the list has it.
pub fn FundList.respell(self, journal: Str) -> Text {
  var respelled = ""
  for line in journal.lines() {
    var cells: List<Text> = line.split('\t').map(cell => "{cell}")
    if cells[0] == "SPL" and cells[4] != "" { cells[4] = @spelling_of(cells[4]) }
    respelled.add(cells.join("\t") + "\n")
  }

  respelled
}

// Returns the line of the file where a gift first names this fund, and the name as it's typed
// there.
pub fn ModelPayout.first_naming(self, fund: Str) -> (Int, Text)? {
  for at, line in @lines {
    for part in line.split(',').list()[5].split(';') {
      name = part.cut('=').0
      if name.upper_ascii() == fund { return (at + 2, name) }
    }
  }

  none
}

// Returns each entry's debits.
pub fn read_journal(text: Str) -> List<Debits> {
  var entries = List<Debits>(), spellings = Map<Text, Text>()
  for line in text.lines()[3..] {
    cells = line.split('\t').list()
    if cells[0] == "TRNS" { entries.push(Map()) }
    edit debits = entries[entries.size - 1]
    if cells[0] == "ENDTRNS" {
      debits.retain((_, cents) => cents != 0)
    } else {
      fund = cells[4].upper_ascii()
      first_spelling = spellings.get_or_insert(fund, cells[4])
      expect cells[4] == first_spelling
      cents = cells[5].replace(".", "").to_int() else panic("expected an amount")
      debits.get_or_insert((cells[3], fund), 0) += cents
    }
  }

  entries
}
