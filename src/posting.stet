// Decides where each line of a payout belongs.
import ./gift_register { GiftRegister }
import ./journal { Allocation, Held }
import ./money { Money }
import ./payouts { Line, Payout }
import ./shares { Share, are_proportions, cents_in }

// The payout's own gifts have to be in `register` already.
pub fn allocate(payout: Payout, edit register: GiftRegister, general_fund: Str) -> Allocation {
  // No money is lost or made up.
  claim result.cents() == payout.deposit.amount.units

  var allocation = Allocation {}, common_fees: Money = 0
  for at, line in payout.lines {
    invariant allocation.cents() + common_fees.units
      == payout.lines[..at].sum(each => each.amount().units)

    common_fees += allocate_line(edit allocation, line, edit register)
  }

  allocation.fees.append(share_common_fees(common_fees, allocation.gifts, general_fund))
  allocation
}

// Returns the line's amount if it's a fee that names no gift, and otherwise zero. Such fees can't
// be shared out until all of the payout's gifts have been seen.
fn allocate_line(edit allocation: Allocation, line: Line, edit register: GiftRegister) -> Money {
  claim allocation.cents() + result.units == (old allocation).cents() + line.amount().units
  claim if line.item is :gift(gift) {
    allocation.gifts == old allocation.gifts + gift.given
      and allocation.cover == old allocation.cover + gift.cover
  } else {
    allocation.gifts == old allocation.gifts and allocation.cover == old allocation.cover
  }

  // A refund with no known gift is held for review, and touches no fund.
  claim if line.item is :refund(refund) and not (old register).knows(refund.gift_id) {
    allocation.held == old allocation.held + [Held { line, reason: :unknown_gift }]
      and allocation.refunds == old allocation.refunds
      and allocation.fees == old allocation.fees
      and result == 0
  }

  match line.item {
    :gift(gift) => {
      allocation.gifts.extend(gift.given)
      allocation.cover.extend(gift.cover)
    }
    :fee(fee) => {
      gift_id = fee.gift_id else return fee.amount
      match register.trace_fee(fee.amount, gift_id) {
        :traced(parts) => allocation.fees.extend(parts)
        :held(reason) => allocation.held.push(Held { line, reason })
      }
    }
    :refund(refund) => match register.trace_refund(refund) {
      :traced(given_back) => allocation.refunds.append(shares.negated(given_back))
      :held(reason) => allocation.held.push(Held { line, reason })
    }
    :reserve(_) => allocation.reserves.push(line)
  }

  0
}

// The funds share these fees by what they were given in this payout.
fn share_common_fees(fees: Money, gifts: [Share], general_fund: Str) -> List<Share> {
  proved require gifts.is_empty() or are_proportions(gifts)
  claim cents_in(result) == fees.units

  if gifts.is_empty() { return [Share { fund: general_fund, amount: fees }] }
  shares.divide(fees, shares.total_by_fund(gifts))
}
