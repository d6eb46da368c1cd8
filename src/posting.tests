import ./helpers { listed, payout_of }

fn allocated(lines: Str) -> Allocation {
  payout = payout_of(lines)
  var register = GiftRegister()
  register.add_gifts(payout)
  allocate(payout, edit register, "General", proof_only(Past { known: payout.lines }))
}

fn totals(parts: [Share]) -> Text { listed(shares.total_by_fund(parts)) }

test "a refund or a fee may come before its gift in the file" {
  allocation = allocated("""
    deposit,d1,2027-01-08,88,,,
    refund,r1,,-10,g1,,
    fee,f1,,-2,g1,,
    gift,g1,,100,,Water=75%;School=25%,
    """)
  expect totals(allocation.refunds) == "Water -7.50, School -2.50"
  expect totals(allocation.fees) == "Water -1.50, School -0.50"
}

test "fees that name no gift are added up, and then shared by what each fund was given" {
  allocation = allocated("""
    deposit,d1,2027-01-08,34.97,,,
    fee,f1,,-0.01,,,
    gift,g1,,10,,Water,
    gift,g2,,15,,School,5
    gift,g3,,10,,Water,
    fee,f2,,-0.01,,,
    fee,f3,,-0.01,,,
    """)
  expect totals(allocation.fees) == "Water -0.02, School -0.01"
}

test "the general fund pays such fees if the payout has no gifts" {
  expect totals(allocated("deposit,d1,2027-01-08,-9,,,\nfee,f1,,-9,,,").fees) == "General -9.00"
}

test "what can't be traced is held, and isn't charged to the payout's other gifts" {
  allocation = allocated("""
    deposit,d1,2027-01-08,-11,,,
    gift,g1,,10,,Water,
    refund,r1,,-10,g9,,
    refund,r2,,-10,,,
    fee,f1,,-1,g9,,
    """)
  expect allocation.refunds.is_empty() and totals(allocation.fees) == "Water 0.00"
  expect allocation.untraced.map(each => each.description()) == [
    "refund r1 for gift g9 (no known gift)",
    "refund r2 (no known gift)",
    "fee f1 for gift g9 (no known gift)",
  ]
}
