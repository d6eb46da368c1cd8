// A slow model of the program, which moves one cent at a time. It writes payout files as text,
// reads the journal as text, and shares no code with the program.

type Cents = Int where 0 <= it <= 30
type GiftNumber = Int where 0 <= it <= 2

// There are few funds, so that a gift often names one twice.
table Spelling | text: Str {
  upper_a      | "A"
  upper_b      | "B"
  upper_c      | "C"
  lower_a      | "a"
  general      | "general"
}

data Part { fund: Spelling, weight: Cents }
type Parts = List<Part> where 1 <= it.size <= 4

type Designation =
  | amounts(Parts)
  | percentages(Parts, Cents)
  | one_fund(Spelling, Cents)
  | blank(Cents)

type Step =
  | gift(designation: Designation, cover: Cents)
  | fee(cents: Cents, is_returned: Bool, gift: GiftNumber?)
  | refund(cents: Cents, gift: GiftNumber)
  | reserve(cents: i8)

type Steps = List<Step> where it.size <= 12

// What one payout holds. If `is_same_day`, it has the date of the one before it.
data Plan { steps: Steps, is_same_day: Bool = false, has_gifts_last: Bool = false }
pub type Plans = List<Plan> where it.size <= 5

// A settlement on the day of one of the deposits. Each pick settles one of the lines that are
// waiting by then, in pieces whose last takes the rest.
data Settling { deposit: u8, picks: Picks, is_header_first: Bool }
data Pick { line: u8, pieces: Pieces }

// A piece goes to `funds` if it has no gift, or its gift can't take it.
data Piece { cents: Cents, gift: GiftNumber?, funds: Parts, is_by_amount: Bool }

type Picks = List<Pick> where it.size <= 3
type Pieces = List<Piece> where 1 <= it.size <= 3
pub type Settlings = List<Settling> where it.size <= 4

// The closings of the funds A, B and C, which may form a circle.
pub data ModelClosings { of_funds: [ModelClosing?; 3] = [none, none, none], first_given: u8 = 0 }
data ModelClosing { day: ClosingDay, successor: Spelling }
type ClosingDay = Int where 1 <= it <= 6

const closable: List<Text> = ["A", "B", "C"]

// Cents by account and fund. A fund's name is in capitals, and no total is zero.
pub type Debits = Map<(Text, Text), Int>

// Each list has an item for each fund, in the order that the donor first named them.
type ModelGift {
  funds: List<Text>,
  given: List<Int>,
  cover: List<Int>,
  given_back: List<Int>,
  cover_back: List<Int>,
}

// `cents` is signed as it is in the file, and `words` is how the user is told of the line.
pub data ModelHeld { kind: Text, id: Text, cents: Int, words: Text }

// One deposit's or settlement's file, and the debits that it should lead to.
pub data ModelPayout {
  id: Text,
  day: Int,
  lines: List<Text> = [],
  deposit: Int = 0,
  raised: Map<Text, Int> = Map(),
  debits: Debits = Map(),
  waiting: List<ModelHeld> = [],
}

// The file's lines, without its headings.
pub fn ModelPayout.text(self) -> Text { @lines.join("\n") }

fn dollars(cents: Int) -> Text {
  "{if cents < 0 { "-" } else { "" }}{cents.abs() / 100}.{(cents.abs() % 100).zero_pad(2)}"
}

// Gives each cent to the fund that's furthest below its exact part.
fn spread(cents: Int, weights: [Int]) -> List<Int> {
  var parts = weights.map(_ => 0)
  for _ in 0..cents.abs() {
    excess = List.filled_by(weights.size, i => parts[i] * weights.sum() - cents.abs() * weights[i])
    parts[excess.find_min_by(each => each) else panic("there are funds")] += 1
  }

  parts.map(part => part * cents.sign())
}

// Takes each cent from the fund that would owe it soonest, of those still below their exact part.
fn take_back(cents: Int, received: [Int], edit back: List<Int>) -> List<Int> {
  (whole, goal) = (received.sum(), back.sum() + cents)
  var taken = received.map(_ => 0)
  for reached in 1..=whole {
    for i, part in received {
      if back.sum() < goal
          and back[i] * whole < goal * part
          and (back[i] + 1) * whole <= reached * part {
        back[i] += 1
        taken[i] += 1
      }
    }
  }

  taken
}

fn ModelClosings.of(self, fund: Str) -> ModelClosing? {
  @of_funds[try closable.find(fund.upper_ascii())]
}

pub fn ModelClosings.is_closed(self, fund: Str, day: Int) -> Bool {
  @of(fund) is some(closing) and closing.day <= day
}

// No chain is longer than three closings, so this is a closed fund only if there's a circle.
fn ModelClosings.follow(self, fund: Str, day: Int) -> Text {
  var reached = fund.upper_ascii()
  for _ in 0..3 {
    if @of(reached) is some(closing) and closing.day <= day {
      reached = closing.successor.text.upper_ascii()
    }
  }

  reached
}

pub fn ModelClosings.has_circle(self) -> Bool {
  closable.any(fund => @is_closed(@follow(fund, 9), 9))
}

pub fn ModelClosings.options(self) -> Text {
  var options = closable.filter_map(fund => {
    closing = try @of(fund)
    "--close 2027-01-0{closing.day}:{fund.lower_ascii()}={closing.successor.text}"
  })

  if not options.is_empty() { options.swap(0, Int(@first_given) % options.size) }
  options.join(" ")
}

// `place_of` gives the fund that a name stands for, in capitals.
fn weights_by_fund(parts: [Part], weights: [Int], place_of: fn(Str) -> Text) -> Map<Text, Int> {
  var totals = Map<Text, Int>()
  for i, part in parts {
    totals.get_or_insert(place_of(part.fund.text), 0) += weights[i]
  }

  totals
}

fn cell_for(parts: [Part], weights: [Int], unit: Str) -> Text {
  List.filled_by(parts.size, i => "{parts[i].fund.text}={dollars(weights[i])}{unit}").join(";")
}

// Returns a `funds` cell whose percentages add up to 100, and each fund's weight in it.
fn percentages_of(parts: [Part], place_of: fn(Str) -> Text) -> (Text, Map<Text, Int>) {
  whole = max(parts.sum(part => Int(part.weight)), 1)
  var hundredths = parts.map(part => part.weight * 10_000 / whole)
  hundredths[0] += 10_000 - hundredths.sum()
  (cell_for(parts, hundredths, "%"), weights_by_fund(parts, hundredths, place_of))
}

// Returns a gift's `funds` cell, and the cents that each fund should get. No gift is for nothing.
fn Designation.written(self, place_of: fn(Str) -> Text) -> (Text, Map<Text, Int>) {
  match self {
    :blank(cents) => ("", Map.of_pairs([("GENERAL", cents + 1)]))
    :one_fund(fund, cents) => (fund.text, Map.of_pairs([(place_of(fund.text), cents + 1)]))
    :amounts(parts) => {
      var cents = parts.map(part => Int(part.weight))
      if cents.sum() == 0 { cents[0] = 1 }
      (cell_for(parts, cents, ""), weights_by_fund(parts, cents, place_of))
    }
    :percentages(parts, cents) => {
      (cell, weights) = percentages_of(parts, place_of)
      var given = Map<Text, Int>()
      for i, part in spread(cents + 1, weights.values()) { given[weights.keys()[i]] = part }
      (cell, given)
    }
  }
}

fn ModelPayout.write(edit self, kind: Str, cents: Int, last_cells: Str, id: Text? = none) {
  @lines.push("{kind},{id else "{@id}-{@lines.size}"},,{dollars(cents)},{last_cells}")
  @deposit += cents
}

fn ModelPayout.debit(edit self, account: Str, fund: Str, cents: Int) {
  @debits.get_or_insert((account, fund), 0) += cents
}

fn ModelPayout.debit_funds(edit self, account: Str, funds: [Text], parts: [Int]) {
  for i, cents in parts { @debit(account, funds[i], cents) }
}

// Holds the line that was written last.
fn ModelPayout.hold(edit self, cents: Int, reason: Str) {
  @debit("review", "", cents)
  cells = @lines[@lines.size - 1].split(',').list()
  (kind, id, gift) = (cells[0], cells[1], cells[4])
  words = "deposit {@id}: {dollars(-cents)} held for review: {kind} {id} for gift {gift} ({reason})"
  @waiting.push(ModelHeld { kind, id, cents: -cents, words })
}

fn ModelPayout.give(
  edit self,
  designation: Designation,
  cover: Int,
  closings: ModelClosings,
  edit gifts: List<ModelGift>,
) {
  (cell, by_fund) = designation.written(name => closings.follow(name, @day))
  (funds, given) = (by_fund.keys(), by_fund.values())
  @write("gift", given.sum() + cover, ",{cell},{dollars(cover)}", "g{gifts.size}")
  @debit_funds("gifts", funds, given.map(cents => -cents))
  @debit_funds("cover", funds, spread(-cover, given))
  for fund, cents in by_fund { @raised.get_or_insert(fund, 0) += cents }

  zeros = given.map(_ => 0)
  gifts.push(ModelGift {
    funds,
    given,
    cover: spread(cover, given),
    given_back: zeros,
    cover_back: zeros,
  })
}

fn ModelPayout.refund(edit self, cents: Int, number: Int, edit gifts: List<ModelGift>) {
  @write("refund", -cents, "g{number},,")
  if number >= gifts.size { return @hold(cents, "no known gift") }
  if cents > gifts[number].left() { return @hold(cents, "more than is left of the gift") }
  @give_back(cents, edit gifts[number])
}

fn ModelGift.left(self) -> Int {
  @given.sum() + @cover.sum() - @given_back.sum() - @cover_back.sum()
}

fn ModelPayout.give_back(edit self, cents: Int, edit gift: ModelGift) {
  from_given = min(cents, gift.given.sum() - gift.given_back.sum())
  @debit_funds("refunds", gift.funds, take_back(from_given, gift.given, edit gift.given_back))
  @debit_funds(
    "refunds",
    gift.funds,
    take_back(cents - from_given, gift.cover, edit gift.cover_back),
  )
}

// Adds all but the gifts, which are there already.
fn ModelPayout.finish(edit self, plan: Plan, edit gifts: List<ModelGift>) {
  var common_fees = 0
  gift_lines = @lines.size
  for step in plan.steps {
    match step {
      :gift(_, _) => {}
      :fee(size, is_returned, gift) => {
        cents: Int = if is_returned { -size } else { size }
        @write("fee", -cents, if gift is some(number) { "g{number},," } else { ",," })
        match gift {
          none => common_fees += cents
          some(number) if number < gifts.size =>
            @debit_funds("fees", gifts[number].funds, spread(cents, gifts[number].given))
          else => @hold(cents, "no known gift")
        }
      }
      :refund(cents, gift) => @refund(cents + 1, gift, edit gifts)
      :reserve(cents) => {
        @write("reserve", cents, ",,")
        @debit("reserve", "", -Int(cents))
      }
    }
  }

  if @raised.is_empty() {
    @debit("fees", "GENERAL", common_fees)
  } else {
    @debit_funds("fees", @raised.keys(), spread(common_fees, @raised.values()))
  }

  @debit("bank", "", @deposit)
  @debits.retain((_, cents) => cents != 0)
  @lines.push("deposit,{@id},2027-01-0{@day},{dollars(@deposit)},,,")
  if plan.has_gifts_last { @lines = @lines[gift_lines..] + @lines[..gift_lines] }
}

// Adds a line that settles `size` cents of `held`.
fn ModelPayout.settle(
  edit self,
  held: ModelHeld,
  size: Int,
  piece: Piece,
  edit gifts: List<ModelGift>,
) {
  (sign, is_fee) = (held.cents.sign(), held.kind == "fee")
  if piece.gift is some(number)
      and number < gifts.size
      and (is_fee or size <= gifts[number].left()) {
    @write(held.kind, sign * size, "g{number},,", held.id)
    if not is_fee { return @give_back(size, edit gifts[number]) }
    return @debit_funds("fees", gifts[number].funds, spread(-sign * size, gifts[number].given))
  }

  (by_percentage, weights) = percentages_of(piece.funds, name => name.upper_ascii())
  (funds, parts) = (weights.keys(), spread(size, weights.values()))
  by_amount = List.filled_by(funds.size, i => "{funds[i]}={dollars(parts[i])}").join(";")
  @write(
    held.kind,
    sign * size,
    ",{if piece.is_by_amount { by_amount } else { by_percentage }},",
    held.id,
  )
  @debit_funds("{held.kind}s", funds, parts.map(part => -sign * part))
}

// Removes one of the lines that are waiting, if there are any.
fn pick_waiting(edit payouts: List<ModelPayout>, choice: Int) -> ModelHeld? {
  waiting = payouts.flat_map(payout => payout.waiting)
  if waiting.is_empty() { return none }
  picked = waiting[choice % waiting.size]
  for edit payout in payouts { payout.waiting.retain(held => held != picked) }
  picked
}

fn Settling.written(
  self,
  id: Str,
  day: Int,
  edit earlier: List<ModelPayout>,
  edit gifts: List<ModelGift>,
) -> ModelPayout {
  var settlement = ModelPayout { id, day }
  for pick in @picks {
    held = pick_waiting(edit earlier, pick.line) else break
    var left = held.cents.abs()
    for at, piece in pick.pieces {
      size = if at == pick.pieces.size - 1 { left } else { min(left, piece.cents) }
      if size > 0 or held.kind == "fee" { settlement.settle(held, size, piece, edit gifts) }
      left -= size
    }
  }

  settlement.debit("review", "", settlement.deposit)
  settlement.debits.retain((_, cents) => cents != 0)
  header = "settlement,{id},2027-01-0{day},{dollars(settlement.deposit)},,,"
  settlement.lines.insert(if @is_header_first { 0 } else { settlement.lines.size }, header)
  settlement
}

// Returns the payouts in the order of their entries. Their ids rise within a day, and fall from one
// day to the next. A settlement's is below every deposit's.
pub fn payouts_for(
  plans: Plans,
  settlings: Settlings = [],
  closings: ModelClosings = ModelClosings {},
) -> List<ModelPayout> {
  var payouts = List<ModelPayout>(), gifts = List<ModelGift>(), last_day = 1
  for i, plan in plans {
    if not plan.is_same_day { last_day += 1 }
    payouts.push(ModelPayout { id: "d{9 - last_day}{i}", day: last_day })
  }

  var done = List<ModelPayout>()
  for day in 1..=last_day {
    for i, plan in plans {
      if payouts[i].day != day { continue }
      for step in plan.steps {
        if step is :gift(designation, cover) {
          payouts[i].give(designation, cover, closings, edit gifts)
        }
      }
    }

    for i, plan in plans {
      if payouts[i].day != day { continue }
      payouts[i].finish(plan, edit gifts)
      done.push(payouts[i])
    }

    for i, settling in settlings {
      if payouts.is_empty() or payouts[Int(settling.deposit) % payouts.size].day != day { continue }
      settlement = settling.written("a{9 - day}{i}", day, edit done, edit gifts)
      done.push(settlement)
    }
  }

  done
}

// What --held should write.
pub fn report_for(payouts: [ModelPayout]) -> Text {
  waiting = payouts.flat_map(payout => payout.waiting)
  waiting.map(held => "{held.words}\n").join("")
    + "total: {dollars(waiting.sum(held => held.cents))}\n"
}

// A gift in four parts, and what's charged to it the next day. Generated plans seldom have so much
// happen to one gift.
pub data BusyGift {
  parts: [Part; 4],
  by_percentage: Cents?,
  cover: Cents,
  fee: Cents,
  refunds: [Cents; 3],
  other_gift: Part,
}

pub fn BusyGift.plans(self) -> Plans {
  parts: Parts = copy @parts[..]
  designation: Designation = if @by_percentage is some(cents) {
    :percentages(parts, cents)
  } else {
    :amounts(parts)
  }

  other = Step.gift(:one_fund(@other_gift.fund, @other_gift.weight), 0)
  charges = [Step.fee(@fee, false, 0)] + @refunds.map(cents => Step.refund(cents, 0))
  [
    Plan { steps: [:gift(designation, @cover), other, :fee(@fee, false, none)] },
    Plan { steps: charges },
  ]
}

// The same charges also come the day before the gift, and so are held.
pub fn BusyGift.plans_with_held_lines(self) -> Plans {
  plans = @plans()
  [plans[1], plans[0], plans[1]]
}

// Five payouts whose refunds and fees are for the same few gifts, so that one often depends on
// several others.
pub data Tangle { payouts: [Tangled; 5] }
data Tangled { gift: [Part; 2]?, charges: Charges, is_same_day: Bool }
data Charge { is_fee: Bool, cents: Cents, gift: GiftNumber }
type Charges = List<Charge> where it.size <= 3

pub fn Tangle.plans(self) -> Plans {
  @payouts.map(payout => {
    var steps = List<Step>()
    if payout.gift is some(parts) { steps.push(:gift(:amounts(copy parts[..]), 0)) }
    for charge in payout.charges {
      steps.push(
        if charge.is_fee {
          :fee(charge.cents, false, charge.gift)
        } else {
          :refund(charge.cents, charge.gift)
        }
      )
    }

    Plan { steps, is_same_day: payout.is_same_day }
  })
}

fn ModelPayout.is_settlement(self) -> Bool { @lines.any(line => line.starts_with("settlement,")) }

pub fn ModelPayout.name(self) -> Text {
  "{if @is_settlement() { "settlement" } else { "deposit" }} {@id}"
}

// Describes the first line whose gift is in `other`, or that refunds a gift after `other` has.
pub fn ModelPayout.first_depending_on(self, other: ModelPayout, is_after_it: Bool) -> Text? {
  theirs = other.lines.map(line => line.split(',').list())
  for line in @lines {
    cells = line.split(',').list()
    (kind, id, gift) = (cells[0], cells[1], cells[4])
    has_gift = other.day <= @day and theirs.any(each => each[0] == "gift" and each[1] == gift)
    has_refund = is_after_it and theirs.any(each => each[0] == "refund" and each[4] == gift)
    if gift != "" and (has_gift or (kind == "refund" and has_refund)) {
      return "{kind} {id} for gift {gift}"
    }
  }

  none
}

// A bookkeeper's list, with a listing for each of `all_funds`. Its lines are in order of `rank`.
pub data FundList { listings: [Listing; 5], has_mark: Bool, is_crlf: Bool }
data Listing { is_lower: Bool, is_padded: Bool, rank: u8 }

const all_funds: List<Text> = ["A", "B", "C", "GENERAL", "NEVER, NAMED"]

fn FundList.spelling_of(self, fund: Str) -> Text {
  at = all_funds.find(fund.upper_ascii()) else panic("expected one of the model's funds")
  if @listings[at].is_lower { fund.lower_ascii() } else { fund.upper_ascii() }
}

pub fn FundList.written(self, left_out: Text?) -> Text {
  var lines = List<Text>()
  for at in List.filled_by(all_funds.size, i => i).sorted_by(i => @listings[i].rank) {
    if all_funds[at] == left_out { continue }
    name = @spelling_of(all_funds[at])
    if @listings[at].is_padded { lines.append([" {name}  ", ""]) } else { lines.push(name) }
  }

  (if @has_mark { "\u{feff}" } else { "" }) + lines.join(if @is_crlf { "\r\n" } else { "\n" })
}

// Returns the same journal, but with each fund spelled as the list has it.
pub fn FundList.respell(self, journal: Str) -> Text {
  var respelled = ""
  for line in journal.lines() {
    var cells: List<Text> = line.split('\t').map(cell => "{cell}")
    if cells[0] == "SPL" and cells[4] != "" { cells[4] = @spelling_of(cells[4]) }
    respelled.add(cells.join("\t") + "\n")
  }

  respelled
}

// Says where the file first names this fund, which in a settlement includes the line's id. Also
// returns the name as it's typed there.
pub fn ModelPayout.first_naming(self, fund: Str) -> (Text, Text)? {
  for at, line in @lines {
    cells = line.split(',').list()
    place = if @is_settlement() { "line {at + 2}: {cells[1]}" } else { "line {at + 2}" }
    for part in cells[5].split(';') {
      name = part.cut('=').0
      if name.upper_ascii() == fund { return (place, name) }
    }
  }

  none
}

// Returns each entry's debits.
pub fn read_journal(text: Str) -> List<Debits> {
  var entries = List<Debits>(), spellings = Map<Text, Text>()
  for line in text.lines()[3..] {
    cells = line.split('\t').list()
    if cells[0] == "TRNS" { entries.push(Map()) }
    edit debits = entries[entries.size - 1]
    if cells[0] == "ENDTRNS" {
      debits.retain((_, cents) => cents != 0)
    } else {
      fund = cells[4].upper_ascii()
      first_spelling = spellings.get_or_insert(fund, cells[4])
      expect cells[4] == first_spelling
      cents = cells[5].replace(".", "").to_int() else panic("expected an amount")
      debits.get_or_insert((cells[3], fund), 0) += cents
    }
  }

  entries
}
