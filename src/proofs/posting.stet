part of posting

// Whether the allocation has just what its postings come to, before the common fees are shared.
spec fn is_up_to_date(allocation: Allocation) -> Bool {
  allocation.gifts == rules.given_in(allocation.postings)
    and allocation.untraced == rules.untraced_in(allocation.postings)
    and every account: Account {
      every fund: Text? {
        allocation.debit(account, fund)
          == allocation.postings.sum(posting => posting.debit(account, fund))
      }
    }
}
