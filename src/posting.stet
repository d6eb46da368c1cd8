// Decides where each line of a payout belongs.
import ./gift_register { GiftRegister }
import ./journal { Account, Allocation, Untraced }
import ./money { Money }
import ./payouts { Line, Payout, assigned_refunds }
import ./rules { Past, Posting }
import ./shares { Share, are_proportions, cents_in, is_division_by_fund }

part proofs/posting

// The payout's own gifts have to be in `register` already. `past` says, for claims, what led to it.
pub fn allocate(
  payout: Payout,
  edit register: GiftRegister,
  general_fund: Str,
  past: ProofOnly<Past>,
) -> Allocation {
  proved require register.reflects(past)

  // No money is lost or made up.
  claim result.cents() == payout.header.amount.units

  // Each line has one posting, by the rules, and the allocation is just what those come to.
  claim result.postings.map(posting => posting.line) == payout.lines
  claim past.allows_in_turn(result.postings) and register.reflects(past.then(result.postings))
  claim result.untraced == rules.untraced_in(result.postings)
  claim every account: Account {
    every fund: Text? {
      rules.is_due(result.postings, account, fund, result.debit(account, fund), general_fund)
    }
  }

  claim every fund: Text {
    register.left_in(fund)
        == (old register).left_in(fund)
          - result.debit(:refunds, fund)
          + assigned_refunds(payout.lines, fund)
      and result.debit(:gifts, fund) + result.debit(:cover, fund) == -payout.received_by(fund)
  }

  var allocation = Allocation {}, common_fees: Money = 0
  for at, line in payout.lines {
    invariant allocation.cents() + common_fees.units
      == payout.lines[..at].sum(each => each.amount().units)
    invariant every fund: Text {
      register.left_in(fund)
          == (old register).left_in(fund)
            - allocation.debit(:refunds, fund)
            + assigned_refunds(payout.lines[..at], fund)
        and allocation.debit(:gifts, fund) + allocation.debit(:cover, fund)
          == -payout.lines[..at].sum(each => each.received_by(fund))
    }

    invariant is_up_to_date(allocation)
    invariant common_fees.units == rules.common_fees_in(allocation.postings)

    // Each line meets the register as the lines before it left it.
    invariant allocation.postings.map(posting => posting.line) == payout.lines[..at]
    invariant past.allows_in_turn(allocation.postings)
    invariant register.reflects(past.then(allocation.postings))

    common_fees += allocate_line(
      edit allocation,
      line,
      edit register,
      proof_only(past.then(allocation.postings)),
    )
  }

  allocation.fees.append(share_common_fees(common_fees, allocation.gifts, general_fund))
  allocation
}

// Returns the line's amount if it's a fee that names no gift, and otherwise zero. Such fees can't
// be shared out until all of the payout's gifts have been seen.
fn allocate_line(
  edit allocation: Allocation,
  line: Line,
  edit register: GiftRegister,
  past: ProofOnly<Past>,
) -> Money {
  proved require register.reflects(past) and is_up_to_date(allocation)
  claim allocation.cents() + result.units == (old allocation).cents() + line.amount().units
  claim if line.item is :gift(gift) {
    allocation.gifts == old allocation.gifts + gift.given
      and allocation.cover == old allocation.cover + gift.cover
  } else {
    allocation.gifts == old allocation.gifts and allocation.cover == old allocation.cover
  }

  // A refund with no known gift touches no fund. The claims below say that it's untraced and
  // changes no fund's total, but they'd allow it shares of zero, or shares that cancel out.
  claim if line.item is :refund(refund) and (old register).gift(refund.gift_id) is none {
    allocation.refunds == old allocation.refunds and allocation.fees == old allocation.fees
  }

  claim is_up_to_date(allocation)
  claim rules.common_fees_in(allocation.postings)
    == rules.common_fees_in(old allocation.postings) + result.units
  claim allocation.postings.last() is some(posting)
    and allocation.postings == old allocation.postings + [posting]
    and posting.line == line
    and past.allows(posting)
    and register.reflects(past.then([posting]))

  claim every fund: Text {
    register.left_in(fund) + allocation.debit(:refunds, fund)
      == (old register).left_in(fund)
        + (old allocation).debit(:refunds, fund)
        + line.assigned_refund(fund)
  }

  outcome = register.trace(line, past)
  allocation.postings = proof_only(allocation.postings + [Posting { line, outcome }])
  match (line.item, outcome) {
    (_, some(:untraced(reason))) => allocation.untraced.push(Untraced { line, reason })
    (:gift(gift), _) => {
      allocation.gifts.extend(gift.given)
      allocation.cover.extend(gift.cover)
    }
    (:fee(fee), none) => return fee.amount
    (:fee(_), some(:traced(parts))) => allocation.fees.extend(parts)
    (:refund(_), some(:traced(given_back))) => allocation.refunds.append(shares.negated(given_back))
    (:refund(_), none) => panic("a refund always has an outcome")
    (:reserve(_), _) => allocation.reserves.push(line)
    (:assigned_fee(assigned), _) => allocation.fees.extend(assigned.parts)
    (:assigned_refund(assigned), _) => allocation.refunds.extend(assigned.parts)
  }

  0
}

// The funds share these fees by what they were given in this payout.
fn share_common_fees(fees: Money, gifts: [Share], general_fund: Str) -> List<Share> {
  proved require gifts.is_empty() or are_proportions(gifts)
  claim cents_in(result) == fees.units
  claim if gifts.is_empty() {
    result is [share] and share.fund == general_fund
  } else {
    is_division_by_fund(result, fees.units, gifts)
  }

  if gifts.is_empty() { return [Share { fund: general_fund, amount: fees }] }
  shares.divide(fees, shares.total_by_fund(gifts))
}
