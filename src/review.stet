// The lines that have been held for review, their settling, and the report of those still waiting.
import ./journal { Untraced }
import ./money { Money }
import ./payouts { Line, Payout }
import ./rules { cents_held, cents_named, has_name }

// An untraced line that a deposit holds for review. `gets_entry` says whether this run writes that
// deposit's entry.
pub data HeldLine { deposit_id: Text, untraced: Untraced, gets_entry: Bool }

pub fn HeldLine.description(self) -> Text {
  "deposit {@deposit_id}: {@untraced.line.amount()} held for review: {@untraced.description()}"
}

// Why a settlement is refused. `line` is the name of its line.
pub type Fault =
  | not_held(line: Text)
  | already_settled(line: Text, settlement_id: Text)
  | wrong_sign(line: Text, held: Money, piece: Money)
  | wrong_total(line: Text, held: Money, total: Money)
  | untraced(Untraced)

pub Fault is Shown {
  fn text(self) -> Text {
    match self {
      :not_held(line) => "{line} isn't held"
      :already_settled(line, id) => "{line} is already settled by {id}"
      :wrong_sign(line, held, piece) => "{line} is held for {held}, so {piece} has the wrong sign"
      :wrong_total(line, held, total) => "{line} is held for {held}, but is settled for {total}"
      :untraced(piece) => "{piece.line.description()} can't be posted: {piece.reason.message}"
    }
  }
}

// The lines that have been held so far. The keys are lines' names. For claims, `held` and `settled`
// have every line that was held, and every line of the settlements.
pub type Review {
  pub readonly to_settle: Set<Text>,          // Those that any settlement of the run has.
  pub readonly waiting: List<HeldLine> = [],  // The other lines, in the order they were held.
  open: Map<Text, Money> = Map(),             // Those whose settlement hasn't been reached yet.
  settled_by: Map<Text, Text> = Map(),
  pub readonly held: ProofOnly<List<HeldLine>> = proof_only([]),
  pub readonly settled: ProofOnly<List<Line>> = proof_only([]),
}
  claim @waiting == @held.filter(each => not @to_settle.has(each.untraced.line.name()))
  claim every name: Text { @settled_by.has(name) == has_name(@settled, name) }
  claim every name: Text {
    if @open.has(name) { @to_settle.has(name) and not @settled_by.has(name) }
  }
  claim every name: Text {
    if @open.get(name) is some(amount) {
      @held.any(each => each.untraced.line.name() == name and each.untraced.line.amount() == amount)
    }
  }

  // Every cent that was held is waiting, open or settled.
  claim cents_held(@held)
    == cents_held(@waiting) + total_of(@open) + @settled.sum(line => line.amount().units)

spec fn total_of(amounts: Map<Text, Money>) -> Int { amounts.values().sum(amount => amount.units) }

pub fn Review.new(take to_settle: Set<Text>) -> Review { Review { to_settle } }

pub fn Review.into_waiting(take self) -> List<HeldLine> {
  proved require every name: Text { @to_settle.has(name) == has_name(@settled, name) }
  claim result == @held.filter(each => not has_name(@settled, each.untraced.line.name()))
  claim cents_held(result) == cents_held(@held) - @settled.sum(line => line.amount().units)

  prove @open.keys().all(name => not @open.has(name))
  prove @open.is_empty()
  @waiting
}

pub fn Review.hold(edit self, take line: HeldLine) {
  claim @held == old @held + [line] and @settled == old @settled
  claim identical(@to_settle, old @to_settle)

  @held = proof_only(@held + [line])
  name = line.untraced.line.name()
  if not @to_settle.has(name) { return @waiting.push(line) }
  if @open.has(name) or @settled_by.has(name) {
    panic("a repeated line is refused before any is held")
  }

  @open[name] = line.untraced.line.amount()
}

pub fn Review.settle(edit self, settlement: Payout) fails Fault {
  claim if succeeds { rules.may_settle(settlement.lines, @held, old @settled) }
  claim if succeeds { @settled == old @settled + settlement.lines }
  claim @held == old @held and identical(@to_settle, old @to_settle)

  totals = totals_by_name(settlement.lines)
  for line in settlement.lines { @check_piece(line, totals[line.name()]) }

  prove rules.may_settle(settlement.lines, @held, @settled)
  remove_all(edit @open, totals)
  for name, _ in totals {
    invariant every other: Text {
      @settled_by.has(other)
        == ((old @settled_by).has(other) or (totals.has(other) and not _rest.has(other)))
    }

    @settled_by[name] = settlement.header.id
  }

  prove every name: Text {
    has_name(@settled + settlement.lines, name) == (has_name(@settled, name) or totals.has(name))
  }

  @settled = proof_only(@settled + settlement.lines)
}

fn remove_all(edit amounts: Map<Text, Money>, removed: Map<Text, Money>) {
  proved require every name, amount in removed { amounts.get(name) == amount }
  claim total_of(amounts) == total_of(old amounts) - total_of(removed)
  claim every name: Text {
    amounts.get(name) == if removed.has(name) { none } else { (old amounts).get(name) }
  }

  entries = removed.entry_list()
  for at, entry in entries {
    invariant total_of(amounts)
      == total_of(old amounts) - entries[..at].sum(each => each.value.units)
    invariant every name: Text {
      amounts.get(name)
        == if entries[..at].any(each => each.key == name) { none } else { (old amounts).get(name) }
    }

    _ = amounts.swap_remove(entry.key)
  }
}

// `total` is that of all the pieces that have this one's name.
fn Review.check_piece(self, piece: Line, total: Money) {
  claim succeeds
    == (@open.get(piece.name()) == total and rules.keeps_sign(piece.amount().units, total.units))

  (name, amount) = (piece.name(), piece.amount())
  if @settled_by.get(name) is some(id) { fail Fault.already_settled(name, id) }
  held = @open.get(name) else fail Fault.not_held(name)
  if amount != 0 and amount.units.sign() != held.units.sign() {
    fail Fault.wrong_sign(name, held, amount)
  }

  if total != held { fail Fault.wrong_total(name, held, total) }
}

fn totals_by_name(lines: [Line]) -> Map<Text, Money> {
  claim every name: Text { result.has(name) == has_name(lines, name) }
  claim every name: Text { (result.get(name) else 0).units == cents_named(lines, name) }
  claim total_of(result) == lines.sum(line => line.amount().units)

  var totals = Map<Text, Money>()
  for line in lines { totals.get_or_insert(line.name(), 0) += line.amount() }
  totals
}

pub fn report(waiting: [HeldLine]) -> Text {
  var text = ""
  for each in waiting { text.add("{each.description()}\n") }

  // Each deposit's total fits in a Money, but that of several may not.
  total = waiting.sum(each => i128(each.untraced.line.amount().units))
  text + "total: {money.format_cents(total)}\n"
}
