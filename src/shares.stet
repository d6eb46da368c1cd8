// Dividing money among funds, and adding it up again by fund.
import decimal
import ./money { Money }

part proofs/shares

pub data Share { fund: Text, amount: Money }

pub spec fn cents_in(shares: [Share]) -> Int { shares.sum(share => share.amount.units) }

pub spec fn cents_for(shares: [Share], fund: Str) -> Int {
  shares.sum(share => if share.fund == fund { share.amount.units } else { 0 })
}

// Whether these shares can serve as the proportions for dividing something else.
pub spec fn are_proportions(shares: [Share]) -> Bool {
  shares.all(share => share.amount >= 0) and cents_in(shares) > 0
}

// Whether `cents` is less than a cent from the exact value of `total * part / whole`.
pub spec fn is_within_a_cent(cents: Int, total: Int, part: Int, whole: Int) -> Bool {
  (cents - 1) * whole < total * part < (cents + 1) * whole
}

// Divides `amount` among the funds in `proportions`. The odd cents go to the funds that rounding
// cost the most, and on a tie to the first.
pub fn divide(amount: Money, proportions: [Share]) -> List<Share> {
  proved require are_proportions(proportions)
  claim cents_in(result) == amount.units
  claim is_division(result, amount, proportions)
  claim if proportions.all_distinct(share => share.fund) {
    is_division_by_fund(result, amount.units, proportions)
  } by {
    division_is_by_fund(result, amount, proportions)
  }

  cents = decimal.split_by_weights(amount.units, proportions.map(share => share.amount.units))
    else panic("the proportions add up to more than zero")
  List.filled_by(proportions.size, i => Share {
    fund: proportions[i].fund,
    amount: Money.units(cents[i]),
  })
}

// Whether `shares` gives each fund in `proportions`, and no other, its part of `amount`.
pub spec fn is_division(shares: [Share], amount: Money, proportions: [Share]) -> Bool {
  shares.size == proportions.size and every i, share in shares {
    share.fund == proportions[i].fund
      and is_within_a_cent(
        share.amount.units,
        amount.units,
        proportions[i].amount.units,
        cents_in(proportions),
      )
  }
}

// Whether each fund's total in `shares` is its part of `cents`, however often it's in
// `proportions`.
pub spec fn is_division_by_fund(shares: [Share], cents: Int, proportions: [Share]) -> Bool {
  every fund: Text {
    is_within_a_cent(
      cents_for(shares, fund),
      cents,
      cents_for(proportions, fund),
      cents_in(proportions),
    )
  }
}

// Returns one share for each fund, in the order that the funds first appear.
pub fn total_by_fund(shares: [Share]) -> List<Share> {
  claim cents_in(result) == cents_in(shares)
  claim if are_proportions(shares) { are_proportions(result) }
  claim every total in result { total.amount.units == cents_for(shares, total.fund) }
  claim every share in shares { result.any(total => total.fund == share.fund) }
  claim every total in result { shares.any(share => share.fund == total.fund) }
  claim result.all_distinct(total => total.fund)
  claim every fund: Text { cents_for(result, fund) == cents_for(shares, fund) } by {
    lone_share_is_the_total(result, fund)
  }

  var totals = Map<Text, Money>()
  for at, share in shares {
    invariant totals.values().sum(total => total.units) == cents_in(shares[..at])
    invariant every fund: Text {
      (totals.get(fund) else 0).units == cents_for(shares[..at], fund)
    }

    invariant every seen in shares[..at] { totals.has(seen.fund) }
    invariant every fund, _ in totals { shares.any(seen => seen.fund == fund) }
    invariant if are_proportions(shares) {
      every _, total in totals { total >= 0 }
    }

    totals.get_or_insert(share.fund, 0) += share.amount
  }

  totals.entry_list().map(total => Share { fund: total.key, amount: total.value })
}

pub fn negated(shares: [Share]) -> List<Share> {
  claim cents_in(result) == -cents_in(shares)
  claim every fund: Text { cents_for(result, fund) == -cents_for(shares, fund) }
  claim result.size == shares.size and every i, share in result {
    share.fund == shares[i].fund and share.amount.units == -shares[i].amount.units
  }

  shares.map(share => Share { fund: share.fund, amount: -share.amount })
}
