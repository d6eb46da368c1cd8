// The lines that have been held for review, their settling, and the report of those still waiting.
import ./journal { Held }
import ./money { Money }
import ./payouts { Line, Payout }

// `has_entry` says whether this run writes the deposit's entry.
pub data HeldLine { deposit_id: Text, held: Held, has_entry: Bool }

pub fn HeldLine.description(self) -> Text {
  "deposit {@deposit_id}: {@held.line.amount()} held for review: {@held.description()}"
}

// Why a settlement is refused. `line` is the name of its line.
pub type Fault =
  | not_held(line: Text)
  | already_settled(line: Text, settlement_id: Text)
  | wrong_sign(line: Text, held: Money, piece: Money)
  | wrong_total(line: Text, held: Money, total: Money)
  | untraced(Held)

pub Fault is Shown {
  fn text(self) -> Text {
    match self {
      :not_held(line) => "{line} isn't held"
      :already_settled(line, id) => "{line} is already settled by {id}"
      :wrong_sign(line, held, piece) => "{line} is held for {held}, so {piece} has the wrong sign"
      :wrong_total(line, held, total) => "{line} is held for {held}, but is settled for {total}"
      :untraced(held) => "{held.line.description()} can't be posted: {held.reason.message}"
    }
  }
}

type Record { line: HeldLine, settled_by: Text? = none }

fn Record.amount(self) -> Money { @line.held.line.amount() }

// Every line that has been held so far, by its name and in the journal's order.
pub type Review { records: Map<Text, Record> = Map() }

pub fn Review.new() -> Review { Review {} }

pub fn Review.waiting(self) -> List<HeldLine> {
  @records.filter_map((_, record) => if record.settled_by is none { record.line } else { none })
}

pub fn Review.hold(edit self, take lines: List<HeldLine>) {
  for line in take lines {
    name = line.held.line.name()
    if @records.has(name) { panic("a repeated line is refused before any is held") }
    @records[name] = Record { line }
  }
}

// `untraced` has the settlement's lines that a deposit would have held.
pub fn Review.settle(edit self, settlement: Payout, untraced: [Held]) fails Fault {
  for line in settlement.lines { @check_piece(line) }

  for name, total in totals_by_name(settlement.lines) {
    edit record = @records[name]
    if total != record.amount() { fail Fault.wrong_total(name, record.amount(), total) }
    record.settled_by = settlement.header.id
  }

  if untraced is [first, ..] { fail Fault.untraced(first) }
}

fn Review.check_piece(self, piece: Line) {
  (name, amount) = (piece.name(), piece.amount())
  record = @records.get(name) else fail Fault.not_held(name)
  if record.settled_by is some(id) { fail Fault.already_settled(name, id) }
  if amount != 0 and amount.units.sign() != record.amount().units.sign() {
    fail Fault.wrong_sign(name, record.amount(), amount)
  }
}

fn totals_by_name(lines: [Line]) -> Map<Text, Money> {
  var totals = Map<Text, Money>()
  for line in lines { totals.get_or_insert(line.name(), 0) += line.amount() }
  totals
}

pub fn report(waiting: [HeldLine]) -> Text {
  var text = ""
  for each in waiting { text.add("{each.description()}\n") }

  // Each deposit's total fits in a Money, but that of several may not.
  total = waiting.sum(each => i128(each.held.line.amount().units))
  text + "total: {money.format_cents(total)}\n"
}
