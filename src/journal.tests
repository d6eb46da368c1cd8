import time
import ./helpers { shares_of }
import ./payouts { Refund }

test "each fund's totals come together, and then what belongs to no fund" {
  refund = Line { id: "r9", item: :refund(Refund { amount: -4, gift_id: "g9" }) }
  allocation = Allocation {
    gifts: shares_of([("Water", 60), ("School", 40), ("Water", 10)]),
    cover: shares_of([("Water", 0), ("School", 1)]),
    fees: shares_of([("Water", -2)]),
    refunds: shares_of([("School", -5)]),
    reserves: [Line { id: "h2", item: :reserve(-9) }, Line { id: "h1", item: :reserve(3) }],
    untraced: [Untraced { line: refund, reason: :unknown_gift }],
  }

  header = Header {
    kind: :deposit,
    id: "d1",
    date: time.Date { year: 2027, month: 1, day: 8 },
    amount: 94,
  }

  splits = Entry(header, allocation).splits
  expect splits.map(split => "{split.account.name}|{split.fund else ""}|{split.debit}|{split.memo}")
    == [
      "gifts|School|-40.00|Gifts",
      "cover|School|-1.00|Added by donors to cover fees",
      "refunds|School|5.00|Refunds",
      "gifts|Water|-70.00|Gifts",
      "fees|Water|2.00|Processing fees",
      "reserve||9.00|Processor's reserve: h2 held back",
      "reserve||-3.00|Processor's reserve: h1 released",
      "review||4.00|Held for review: refund r9 for gift g9 (no known gift)",
    ]
}
