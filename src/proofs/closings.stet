part of closings

spec fn are_by_fund(unplaced: Map<Text, Closing>) -> Bool {
  every key, closing in unplaced { fund_key(closing.fund) == key }
}

spec fn is_done(closing: Closing, unplaced: Map<Text, Closing>) -> Bool {
  not unplaced.has(fund_key(closing.fund)) and not unplaced.has(fund_key(closing.successor))
}

// Whether `after` is `before` without just the closings in `chain`, each of which was there once.
spec fn is_taken(chain: [Closing], before: Map<Text, Closing>, after: Map<Text, Closing>) -> Bool {
  chain.all_distinct(closing => fund_key(closing.fund))
    and chain.all(closing => before.get(fund_key(closing.fund)) == closing)
    and every key: Text {
      after.get(key)
        == if chain.any(closing => fund_key(closing.fund) == key) { none } else { before.get(key) }
    }
}
