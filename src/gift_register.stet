// The gifts that are known so far, to which refunds and fees are traced.
import ./money { Money }
import ./payouts { Gift, Line, Payout, Refund, gift_among }
import ./refundable { Refundable }
import ./rules { Past, Posting }
import ./shares { Share, cents_for, cents_in, is_division }

part proofs/gift_register

pub table UntracedReason | message: Str {
  unknown_gift           | "no known gift"
  exceeds_gift           | "more than is left of the gift"
}

pub type Outcome = traced(List<Share>) | untraced(UntracedReason)

// A gift, and how much of each of its two parts has been refunded.
type Record { gift: Gift, given: Refundable, cover: Refundable }
  claim @given.is_of(@gift.given) and @cover.is_of(@gift.cover)
  claim @cover.refunded == 0 or @given.refunded == @given.received

fn Record.new(gift: Gift) -> Record {
  claim result.gift == gift and result.remaining() == gift.amount

  Record { gift, given: Refundable(gift.given), cover: Refundable(gift.cover) }
}

fn Record.remaining(self) -> Money { @given.remaining() + @cover.remaining() }

// The cover goes back last, so that a donor who asks for just the gift gets exactly that back from
// each fund.
fn Record.refund(edit self, amount: Money) -> List<Share> {
  proved require 0 <= amount.units <= @given.remaining().units + @cover.remaining().units
  claim cents_in(result) == amount.units
  claim is_refunded_by(old self, self, result)
  claim every fund: Text {
    @left_in(fund) == (old self).left_in(fund) - cents_for(result, fund)
  }

  from_given = min(amount, @given.remaining())
  given = @given.refund(from_given)
  cover = @cover.refund(amount - from_given)
  given + cover
}

// Whether `given_back` is just what the gift's own funds gave back between these two states.
spec fn is_refunded_by(before: Record, after: Record, given_back: [Share]) -> Bool {
  funds = before.given.stakes.size
  after.gift == before.gift
    and after.cents_refunded() == before.cents_refunded() + cents_in(given_back)
    and funds <= given_back.size
    and refundable.is_given_back(before.given.stakes, after.given.stakes, given_back[..funds])
    and refundable.is_given_back(before.cover.stakes, after.cover.stakes, given_back[funds..])
}

pub type GiftRegister { records: Map<Text, Record> = Map() }

pub fn GiftRegister.new() -> GiftRegister { GiftRegister {} }

pub spec fn GiftRegister.gift(self, id: Text?) -> Gift? { @records.get(try id)?.gift }

// The cents of this gift that have been refunded.
pub spec fn GiftRegister.cents_refunded(self, id: Str) -> Int {
  @records.get(id)?.cents_refunded() else 0
}

// The cents that one of this gift's shares has given back. The cover's shares are counted last.
pub spec fn GiftRegister.given_back(self, id: Str, at: Int) -> Int {
  @records.get(id)?.given_back(at) else 0
}

// The cents that this fund has received and not given back.
pub spec fn GiftRegister.left_in(self, fund: Str) -> Int {
  claim result >= 0

  @records.values().sum(record => record.left_in(fund))
}

// Whether every gift's refunds stand as they did in `before`. A gift that's new has none.
pub spec fn GiftRegister.has_refunds_of(self, before: GiftRegister) -> Bool {
  every id: Text {
    @cents_refunded(id) == before.cents_refunded(id)
      and every at: Int { @given_back(id, at) == before.given_back(id, at) }
  }
}

// Whether this holds just the gifts that are known, and the refunds in the postings so far.
pub spec fn GiftRegister.reflects(self, past: Past) -> Bool {
  (every id: Text? { @gift(id) == gift_among(past.known, id) }) and every id: Text {
    @cents_refunded(id) == past.cents_refunded(id)
      and every at: Int { @given_back(id, at) == past.given_back(id, at) }
  }
}

pub fn GiftRegister.add_gifts(edit self, payout: Payout) {
  claim every id: Text? {
    @gift(id) == ((old self).gift(id) else gift_among(payout.lines, id))
  }

  claim @has_refunds_of(old self)
  claim every fund: Text {
    @left_in(fund) == (old self).left_in(fund) + payout.received_by(fund)
  }

  for at, line in payout.lines {
    invariant every id: Text? {
      @gift(id) == ((old self).gift(id) else gift_among(payout.lines[..at], id))
    }

    invariant @has_refunds_of(old self)
    invariant every fund: Text {
      @left_in(fund)
        == (old self).left_in(fund) + payout.lines[..at].sum(each => each.received_by(fund))
    }

    proof payouts.gift_among_joined(payout.lines[..at], [line])
    if line.item is :gift(gift) { @add(line.id, gift) }
  }
}

fn GiftRegister.add(edit self, id: Str, gift: Gift) {
  claim (old self).gift(id) is none
  claim every other: Text? {
    @gift(other) == if other == id { gift } else { (old self).gift(other) }
  }

  claim @has_refunds_of(old self)

  if @records.has(id) { panic("a repeated gift is refused before any is registered") }
  @records[id] = Record(gift)
}

// Returns none for a line that has no gift to be traced to.
pub fn GiftRegister.trace(edit self, line: Line, past: ProofOnly<Past>) -> Outcome? {
  proved require @reflects(past)
  claim past.allows(Posting { line, outcome: result })
  claim @reflects(past.then([Posting { line, outcome: result }]))
  claim every fund: Text {
    @left_in(fund)
      == (old self).left_in(fund)
        - Posting { line, outcome: result }.debit(:refunds, fund)
        + line.assigned_refund(fund)
  }

  outcome: Outcome? = match line.item {
    :gift(_) | :reserve(_) | :assigned_fee(_) | :assigned_refund(_) => none
    :fee(fee) => fee.gift_id.map(id => @trace_fee(fee.amount, id))
    :refund(refund) => @trace_refund(refund)
  }

  proof if line.item is :refund(refund)
      and refund.gift_id is some(id)
      and (old @records).get(id) is some(before) {
    received_is_the_total(before.given, before.gift.given)
    received_is_the_total(before.cover, before.gift.cover)
    if outcome is some(:traced(parts)) {
      after = @records[id]
      refund_is_recorded(before, after, parts)
      prove every at in 0..parts.size {
        rules.is_fair_part(after.gift, at, after.given_back(at), after.cents_refunded())
      } by {
        record_is_fair(after, at)
      }
    }
  }

  proof recording_keeps_up(past, old self, self, Posting { line, outcome })
  outcome
}

// Returns what each fund gives back, as positive amounts.
pub fn GiftRegister.trace_refund(edit self, refund: Refund) -> Outcome {
  claim (result is :untraced(:unknown_gift)) == ((old self).gift(refund.gift_id) is none)
  claim if result is :untraced(_) { identical(self, old self) }
  claim if result is :traced(given_back) { cents_in(given_back) == -refund.amount.units }
  claim if refund.gift_id is some(id) and (old @records).get(id) is some(before) {
    if -refund.amount.units > before.remaining().units {
      result is :untraced(:exceeds_gift)
    } else {
      result is :traced(given_back)
        and @records.get(id) is some(after)
        and is_refunded_by(before, after, given_back)
    }
  }

  claim every other: Text {
    refund.gift_id == other or @records.get(other) == (old @records).get(other)
  }

  id = refund.gift_id else return :untraced(:unknown_gift)
  edit record = @records.get(id) else return :untraced(:unknown_gift)
  if -refund.amount > record.remaining() { return :untraced(:exceeds_gift) }
  :traced(record.refund(-refund.amount))
}

// Shares a fee among the funds of the gift that it was charged for.
pub fn GiftRegister.trace_fee(self, amount: Money, gift_id: Str) -> Outcome {
  claim if result is :traced(parts) { cents_in(parts) == amount.units }
  claim if @records.get(gift_id) is some(record) {
    result is :traced(parts) and is_division(parts, amount, record.gift.given)
  } else {
    result is :untraced(:unknown_gift)
  }

  record = @records.get(gift_id) else return :untraced(:unknown_gift)
  :traced(shares.divide(amount, record.gift.given))
}
