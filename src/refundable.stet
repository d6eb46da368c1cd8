// Takes refunds out of the funds that received a sum, in the proportions that they received it.
//
// Rounding each partial refund by itself would let the errors pile up, until one fund had given
// back more than it received. So it's each fund's running total that is kept within a cent of its
// exact part, by Balinski and Young's quota method: an odd cent comes from the fund that later
// refunds would soonest make owe it.
import ./money { Money }
import ./shares { Share, cents_for, cents_in, is_within_a_cent }

part proofs/refundable

// One fund's part of the sum, in cents.
pub data Stake { fund: Text, received: Int, refunded: Int }

// `received` and `refunded` are the totals of the stakes.
pub type Refundable {
  pub readonly stakes: List<Stake>,
  pub readonly received: Int,
  pub readonly refunded: Int,
}
  claim @received == @stakes.sum(stake => stake.received)
  claim @refunded == @stakes.sum(stake => stake.refunded)
  claim 0 <= @refunded <= @received

  // No fund gives back more than it received.
  claim every stake in @stakes { 0 <= stake.refunded <= stake.received }

  // Each fund has given back its part of all that has been refunded.
  claim @received == 0 or are_in_proportion(@stakes, @refunded, @received)

  // That can be kept up: the funds will never have to give back more than the refunds come to.
  claim @received == 0
    or every later in @refunded..=@received { needed(@stakes, later, @received) <= later }

pub spec fn are_in_proportion(stakes: [Stake], refunded: Int, whole: Int) -> Bool {
  every stake in stakes {
    is_within_a_cent(stake.refunded, refunded, stake.received, whole)
  }
}

pub fn Refundable.new(parts: [Share]) -> Refundable {
  proved require every share in parts { share.amount >= 0 }
  claim result.received == cents_in(parts) and result.refunded == 0
  claim result.is_of(parts)
  claim every fund: Text { result.left_in(fund) == cents_for(parts, fund) }

  stakes = parts.map(share => Stake { fund: share.fund, received: share.amount.units, refunded: 0 })
  received = stakes.sum(stake => stake.received)
  proof any_refunds_can_follow_none(stakes, received)
  Refundable { stakes, received, refunded: 0 }
}

// Whether this tracks the refunds of exactly these shares.
pub spec fn Refundable.is_of(self, parts: [Share]) -> Bool {
  @stakes.size == parts.size and every i, stake in @stakes {
    stake.fund == parts[i].fund and stake.received == parts[i].amount.units
  }
}

pub fn Refundable.remaining(self) -> Money { Money.units(@received - @refunded) }

pub spec fn Refundable.left_in(self, fund: Str) -> Int {
  claim result >= 0

  @stakes.sum(stake => if stake.fund == fund { stake.received - stake.refunded } else { 0 })
}

// Returns what each fund gives back.
pub fn Refundable.refund(edit self, amount: Money) -> List<Share> {
  proved require 0 <= amount <= @remaining()
  claim @received == old @received and @refunded == old @refunded + amount.units
  claim cents_in(result) == amount.units
  claim is_given_back(old @stakes, @stakes, result)
  claim every fund: Text {
    @left_in(fund) == (old self).left_in(fund) - cents_for(result, fund)
  }

  refunded = @refunded + amount.units
  stakes = if amount == 0 { @stakes } else { apportion(@stakes, refunded, @received) }
  given_back = increases(@stakes, stakes)
  self = Refundable { stakes, received: @received, refunded }
  given_back
}

// Whether `given_back` is what each fund gave back between these two states.
pub spec fn is_given_back(before: [Stake], after: [Stake], given_back: [Share]) -> Bool {
  only_refunds_grew(before, after)
    and given_back.size == after.size
    and every i, share in given_back {
      share.fund == after[i].fund and share.amount.units == after[i].refunded - before[i].refunded
    }
}

pub spec fn only_refunds_grew(before: [Stake], after: [Stake]) -> Bool {
  after.size == before.size and every i, stake in after {
    stake.fund == before[i].fund
      and stake.received == before[i].received
      and stake.refunded >= before[i].refunded
  }
}

fn increases(before: [Stake], after: [Stake]) -> List<Share> {
  proved require only_refunds_grew(before, after)
  claim cents_in(result) == after.sum(stake => stake.refunded) - before.sum(stake => stake.refunded)
  claim is_given_back(before, after, result)

  var changes = List<Share>()
  for i, stake in after {
    changes.push(Share {
      fund: stake.fund,
      amount: Money.units(stake.refunded - before[i].refunded),
    })
  }

  changes
}

// Raises the stakes' refunds until they add up to `refunded`.
fn apportion(before: [Stake], refunded: Int, whole: Int) -> List<Stake> {
  proved require 0 < refunded <= whole and whole == before.sum(stake => stake.received)
  proved require every stake in before {
    0 <= stake.refunded <= stake.received
      and (stake.refunded - 1) * whole < refunded * stake.received
  }

  proved require every later in refunded..=whole { needed(before, later, whole) <= later }
  claim only_refunds_grew(before, result)
  claim result.sum(stake => stake.refunded) == refunded
  claim is_on_course(result, refunded, whole)

  var stakes = before.map(stake => Stake {
    ..stake,
    refunded: max(stake.refunded, stake.owed(refunded, whole)),
  })

  proof whole_cents_stay_on_course(before, stakes, refunded, whole)
  for taken in stakes.sum(stake => stake.refunded)..refunded {
    invariant stakes.sum(stake => stake.refunded) == taken

    // No odd cent takes a fund out of proportion, or leaves too few for a later refund.
    invariant is_on_course(stakes, refunded, whole)

    take_odd_cent(edit stakes, refunded, whole)
  }

  stakes
}

fn take_odd_cent(edit stakes: List<Stake>, refunded: Int, whole: Int) {
  proved require is_on_course(stakes, refunded, whole)
  proved require stakes.sum(stake => stake.refunded) < refunded
  claim stakes.sum(stake => stake.refunded) == (old stakes).sum(stake => stake.refunded) + 1
  claim only_refunds_grew(old stakes, stakes)
  claim is_on_course(stakes, refunded, whole)

  at = stakes.find_min_by(stake => stake.turn(refunded, whole))
    else panic("some fund received the sum")
  stakes[at].refunded += 1
  proof odd_cent_stays_on_course(old stakes, at, stakes[at], refunded, whole)
}

// The whole cents in this fund's part of `refunded`.
fn Stake.owed(self, refunded: Int, whole: Int) -> Int {
  require 0 < refunded <= whole and @received >= 0
  claim result == refunded * @received / whole

  @received.mul_div(refunded, whole, :floor) else panic("a part is no more than the whole")
}

// Ranks the funds for an odd cent, lowest first. For one that's behind its exact part, this is how
// far the refunds could go before it was a whole cent behind. The others come last.
fn Stake.turn(self, refunded: Int, whole: Int) -> Int {
  require 0 < refunded <= whole and 0 <= @refunded <= @received
  claim result == turn_of(self, refunded, whole)

  if i128(@refunded) * whole >= i128(refunded) * @received { return whole }
  Int((i128(@refunded + 1) * whole - 1) / @received)
}
