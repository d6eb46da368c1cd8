part of refundable

// The least that a fund will have given back once the refunds reach `later`.
spec fn least(stake: Stake, later: Int, whole: Int) -> Int {
  if whole <= 0 { 0 } else { max(stake.refunded, later * stake.received / whole) }
}

spec fn needed(stakes: [Stake], later: Int, whole: Int) -> Int {
  stakes.sum(stake => least(stake, later, whole))
}

spec fn is_behind(stake: Stake, refunded: Int, whole: Int) -> Bool {
  stake.received > 0 and stake.refunded * whole < refunded * stake.received
}

spec fn turn_of(stake: Stake, refunded: Int, whole: Int) -> Int {
  if is_behind(stake, refunded, whole) {
    ((stake.refunded + 1) * whole - 1) / stake.received
  } else {
    whole
  }
}

// What holds while the odd cents of a refund are being taken.
spec fn is_on_course(stakes: [Stake], refunded: Int, whole: Int) -> Bool {
  0 < refunded <= whole
    and whole == stakes.sum(stake => stake.received)
    and (every stake in stakes { 0 <= stake.refunded <= stake.received })
    and are_in_proportion(stakes, refunded, whole)
    and every later in refunded..=whole { needed(stakes, later, whole) <= later }
}

proof fn whole_cents_stay_on_course(before: [Stake], after: [Stake], refunded: Int, whole: Int) {
  require 0 < refunded <= whole and whole == after.sum(stake => stake.received)
  require every stake in before {
    0 <= stake.refunded <= stake.received
      and (stake.refunded - 1) * whole < refunded * stake.received
  }

  require every later in refunded..=whole { needed(before, later, whole) <= later }
  require is_raised(before, after, refunded, whole)
  claim after.sum(stake => stake.refunded) <= refunded
  claim is_on_course(after, refunded, whole)

  prove every later in refunded..=whole {
    needed(after, later, whole) == needed(before, later, whole)
  } by {
    raising_needs_no_more(before, after, refunded, later, whole)
  }

  sum_le(after, stake => stake.refunded, stake => least(stake, refunded, whole))
}

spec fn is_raised(before: [Stake], after: [Stake], refunded: Int, whole: Int) -> Bool {
  after.size == before.size and every i, stake in after {
    stake.received == before[i].received
      and stake.received >= 0
      and stake.refunded == least(before[i], refunded, whole)
  }
}

proof fn raising_needs_no_more(
  before: [Stake],
  after: [Stake],
  refunded: Int,
  later: Int,
  whole: Int,
) {
  require 0 < refunded <= later <= whole and is_raised(before, after, refunded, whole)
  claim needed(after, later, whole) == needed(before, later, whole)

  if before.size > 0 {
    last = before.size - 1
    raising_needs_no_more(before[..last], after[..last], refunded, later, whole)
    prove refunded * before[last].received <= later * before[last].received
    prove least(after[last], later, whole) == least(before[last], later, whole)
  }
}

proof fn some_fund_is_behind(stakes: [Stake], refunded: Int, whole: Int) {
  require is_on_course(stakes, refunded, whole) and stakes.sum(stake => stake.refunded) < refunded
  claim any stake in stakes { is_behind(stake, refunded, whole) }

  if every stake in stakes { not is_behind(stake, refunded, whole) } {
    sum_le(stakes, stake => refunded * stake.received, stake => whole * stake.refunded)
    sum_scaled(stakes, whole, stake => stake.refunded, stake => whole * stake.refunded)
  }
}

proof fn turn_is_in_range(stake: Stake, refunded: Int, whole: Int) {
  require 0 < refunded <= whole and stake.refunded >= 0
  claim (turn_of(stake, refunded, whole) < whole) == is_behind(stake, refunded, whole)
  claim if is_behind(stake, refunded, whole) { stake.refunded < stake.received }
}

// Until the first turn comes, the odd cents that haven't been taken yet are spare.
proof fn spare_before_first_turn(stakes: [Stake], refunded: Int, later: Int, whole: Int) {
  require 0 < refunded <= later <= whole and whole == stakes.sum(stake => stake.received)
  require every stake in stakes {
    0 <= stake.refunded <= stake.received and later <= turn_of(stake, refunded, whole)
  }

  claim needed(stakes, later, whole) - stakes.sum(stake => stake.refunded) <= later - refunded

  // Until its turn comes, a fund needs no more than its part of the further refunds.
  prove every stake in stakes {
    whole * (least(stake, later, whole) - stake.refunded) <= (later - refunded) * stake.received
  }

  sum_le(
    stakes,
    stake => whole * (least(stake, later, whole) - stake.refunded),
    stake => (later - refunded) * stake.received,
  )
  sum_scaled(
    stakes,
    whole,
    stake => least(stake, later, whole) - stake.refunded,
    stake => whole * (least(stake, later, whole) - stake.refunded),
  )
  sum_scaled(
    stakes,
    later - refunded,
    stake => stake.received,
    stake => (later - refunded) * stake.received,
  )
  prove stakes.sum(stake => least(stake, later, whole) - stake.refunded) <= later - refunded
}

// After its turn, a fund would have needed the cent anyway.
proof fn cent_is_owed_after_turn(stake: Stake, refunded: Int, later: Int, whole: Int) {
  require whole > 0
    and stake.refunded >= 0
    and is_behind(stake, refunded, whole)
    and later > turn_of(stake, refunded, whole)
  claim later * stake.received / whole > stake.refunded
}

spec fn is_first_in_turn(stakes: [Stake], at: Int, refunded: Int, whole: Int) -> Bool {
  0 <= at < stakes.size and every stake in stakes {
    turn_of(stakes[at], refunded, whole) <= turn_of(stake, refunded, whole)
  }
}

proof fn first_in_turn_is_behind(stakes: [Stake], at: Int, refunded: Int, whole: Int) {
  require is_on_course(stakes, refunded, whole) and stakes.sum(stake => stake.refunded) < refunded
  require is_first_in_turn(stakes, at, refunded, whole)
  claim is_behind(stakes[at], refunded, whole) and stakes[at].refunded < stakes[at].received

  some_fund_is_behind(stakes, refunded, whole)
  prove every stake in stakes {
    (turn_of(stake, refunded, whole) < whole) == is_behind(stake, refunded, whole)
  } by {
    turn_is_in_range(stake, refunded, whole)
  }
}

proof fn odd_cent_stays_on_course(
  stakes: [Stake],
  at: Int,
  raised: Stake,
  refunded: Int,
  whole: Int,
) {
  require is_on_course(stakes, refunded, whole) and stakes.sum(stake => stake.refunded) < refunded
  require is_first_in_turn(stakes, at, refunded, whole)
  require raised.received == stakes[at].received and raised.refunded == stakes[at].refunded + 1
  claim is_on_course(stakes.with_item_at(at, raised), refunded, whole)

  first_in_turn_is_behind(stakes, at, refunded, whole)
  prove every later in refunded..=whole {
    needed(stakes.with_item_at(at, raised), later, whole) <= later
  } by {
    if later > turn_of(stakes[at], refunded, whole) {
      cent_is_owed_after_turn(stakes[at], refunded, later, whole)
    } else {
      spare_before_first_turn(stakes, refunded, later, whole)
    }
  }
}

proof fn any_refunds_can_follow_none(stakes: [Stake], whole: Int) {
  require whole == stakes.sum(stake => stake.received)
  require every stake in stakes { stake.refunded == 0 and stake.received >= 0 }
  claim if whole > 0 {
    every later in 0..=whole { needed(stakes, later, whole) <= later }
  }

  if whole > 0 {
    prove every later in 0..=whole { needed(stakes, later, whole) <= later } by {
      sum_le(stakes, stake => whole * least(stake, later, whole), stake => later * stake.received)
      sum_scaled(stakes, later, stake => stake.received, stake => later * stake.received)
    }
  }
}
