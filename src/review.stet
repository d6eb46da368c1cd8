// The lines that have been held for review, their settling, and the report of those still waiting.
import ./journal { Held }
import ./money { Money }
import ./payouts { Line, Payout }

// `has_entry` says whether this run writes the deposit's entry.
pub data HeldLine { deposit_id: Text, held: Held, has_entry: Bool }

pub fn HeldLine.description(self) -> Text {
  "deposit {@deposit_id}: {@held.line.amount()} held for review: {@held.description()}"
}

// Why a settlement is refused. `line` is the name of its line.
pub type Fault =
  | not_held(line: Text)
  | already_settled(line: Text, settlement_id: Text)
  | wrong_sign(line: Text, held: Money, piece: Money)
  | wrong_total(line: Text, held: Money, total: Money)
  | untraced(Held)

pub Fault is Shown {
  fn text(self) -> Text {
    match self {
      :not_held(line) => "{line} isn't held"
      :already_settled(line, id) => "{line} is already settled by {id}"
      :wrong_sign(line, held, piece) => "{line} is held for {held}, so {piece} has the wrong sign"
      :wrong_total(line, held, total) => "{line} is held for {held}, but is settled for {total}"
      :untraced(held) => "{held.line.description()} can't be posted: {held.reason.message}"
    }
  }
}

// The lines that have been held so far. The keys are lines' names.
pub type Review {
  pub readonly to_settle: Set<Text>,          // Those that any settlement of the run has.
  pub readonly waiting: List<HeldLine> = [],  // The other lines, in the order they were held.
  open: Map<Text, Money> = Map(),             // Those whose settlement hasn't been reached yet.
  settled_by: Map<Text, Text> = Map(),
}

pub fn Review.new(take to_settle: Set<Text>) -> Review { Review { to_settle } }

pub fn Review.into_waiting(take self) -> List<HeldLine> { @waiting }

pub fn Review.hold(edit self, take line: HeldLine) {
  name = line.held.line.name()
  if not @to_settle.has(name) { return @waiting.push(line) }
  if @open.has(name) or @settled_by.has(name) {
    panic("a repeated line is refused before any is held")
  }

  @open[name] = line.held.line.amount()
}

pub fn Review.settle(edit self, settlement: Payout) fails Fault {
  totals = totals_by_name(settlement.lines)
  for line in settlement.lines { @check_piece(line, totals[line.name()]) }

  for name, _ in totals {
    _ = @open.swap_remove(name)
    @settled_by[name] = settlement.header.id
  }
}

// `total` is that of all the pieces that have this one's name.
fn Review.check_piece(self, piece: Line, total: Money) {
  (name, amount) = (piece.name(), piece.amount())
  if @settled_by.get(name) is some(id) { fail Fault.already_settled(name, id) }
  held = @open.get(name) else fail Fault.not_held(name)
  if amount != 0 and amount.units.sign() != held.units.sign() {
    fail Fault.wrong_sign(name, held, amount)
  }

  if total != held { fail Fault.wrong_total(name, held, total) }
}

fn totals_by_name(lines: [Line]) -> Map<Text, Money> {
  var totals = Map<Text, Money>()
  for line in lines { totals.get_or_insert(line.name(), 0) += line.amount() }
  totals
}

pub fn report(waiting: [HeldLine]) -> Text {
  var text = ""
  for each in waiting { text.add("{each.description()}\n") }

  // Each deposit's total fits in a Money, but that of several may not.
  total = waiting.sum(each => i128(each.held.line.amount().units))
  text + "total: {money.format_cents(total)}\n"
}
