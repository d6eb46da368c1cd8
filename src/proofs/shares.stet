part of shares

proof fn lone_share_is_the_total(shares: [Share], fund: Str) {
  require shares.all_distinct(share => share.fund)
  claim every share in shares {
    if share.fund == fund { cents_for(shares, fund) == share.amount.units }
  }

  claim shares.any(share => share.fund == fund) or cents_for(shares, fund) == 0

  if shares.size > 0 { lone_share_is_the_total(shares[..shares.size - 1], fund) }
}

proof fn division_is_by_fund(shares: [Share], amount: Money, proportions: [Share]) {
  require are_proportions(proportions) and proportions.all_distinct(share => share.fund)
  require is_division(shares, amount, proportions)
  claim is_division_by_fund(shares, amount.units, proportions)

  prove every fund: Text {
    is_within_a_cent(
      cents_for(shares, fund),
      amount.units,
      cents_for(proportions, fund),
      cents_in(proportions),
    )
  } by {
    lone_share_is_the_total(shares, fund)
    lone_share_is_the_total(proportions, fund)
  }
}
