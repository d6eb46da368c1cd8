part of journal

spec fn post_just_the_funds(splits: [Split], allocation: Allocation) -> Bool {
  every account: Account {
    every fund: Text? {
      debits_to(splits, account, fund)
        == if fund is none { 0 } else { allocation.debit(account, fund) }
    }
  }
}

proof fn all_go_to_one_account(splits: [Split], only: Account, account: Account, fund: Text?) {
  require every split in splits { split.account == only and split.fund is none }
  claim debits_to(splits, account, fund)
    == if account == only and fund is none { debits(splits) } else { 0 }
}

proof fn joined_splits_post_all(
  allocation: Allocation,
  by_fund: [Split],
  reserves: [Split],
  held: [Split],
) {
  require post_just_the_funds(by_fund, allocation)
  require every split in reserves { split.account == :reserve and split.fund is none }
  require every split in held { split.account == :review and split.fund is none }
  require debits(reserves) == allocation.debit(:reserve, none)
  require debits(held) == allocation.debit(:review, none)
  claim post_exactly(by_fund + reserves + held, allocation)

  prove every account: Account {
    every fund: Text? {
      debits_to(by_fund + reserves + held, account, fund) == allocation.debit(account, fund)
    }
  } by {
    // The reserves add to no account but their own.
    all_go_to_one_account(reserves, :reserve, account, fund)

    // Nor do the held lines.
    all_go_to_one_account(held, :review, account, fund)
  }
}
