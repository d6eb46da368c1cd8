part of closings

spec fn are_by_fund(waiting: Map<Text, Closing>) -> Bool {
  every key, closing in waiting { fund_key(closing.fund) == key }
}

spec fn is_done(closing: Closing, waiting: Map<Text, Closing>) -> Bool {
  not waiting.has(fund_key(closing.fund)) and not waiting.has(fund_key(closing.successor))
}

// Whether `after` is `before` without just the closings in `chain`, each of which was there once.
spec fn is_taken(chain: [Closing], before: Map<Text, Closing>, after: Map<Text, Closing>) -> Bool {
  chain.all_distinct(closing => fund_key(closing.fund))
    and chain.all(closing => before.get(fund_key(closing.fund)) == closing)
    and every key: Text {
      after.get(key)
        == if chain.any(closing => fund_key(closing.fund) == key) { none } else { before.get(key) }
    }
}
