import ./helpers { listed, shares_of }

fn with_one_gift() -> GiftRegister {
  var register = GiftRegister()
  register.add("g1", Gift(shares_of([("Water", 90), ("School", 10)]), 3.24))
  register
}

fn described(outcome: Outcome) -> Text {
  match outcome {
    :traced(parts) => listed(shares.total_by_fund(parts))
    :untraced(reason) => reason.name
  }
}

fn GiftRegister.refunded(edit self, amount: payouts.Outgoing, gift_id: Text?) -> Text {
  described(@trace_refund(Refund { amount, gift_id }))
}

test "refunds use up the gift, and then its cover" {
  var register = with_one_gift()
  expect register.refunded(-50, "g1") == "Water 45.00, School 5.00"
  expect register.refunded(-50, "g1") == "Water 45.00, School 5.00"
  expect register.refunded(-3.24, "g1") == "Water 2.92, School 0.32"
  expect register.refunded(-0.01, "g1") == "exceeds_gift"
}

test "a refund that's held uses up none of any gift" {
  var register = with_one_gift()
  expect register.refunded(-5, each<Text?>("g2", "G1", none)) == "unknown_gift"
  expect register.refunded(-103.25, "g1") == "exceeds_gift"
  expect register.refunded(-103.24, "g1") == "Water 92.92, School 10.32"
}

test "a fee falls on its gift's funds, even after a full refund" {
  var register = with_one_gift()
  expect described(register.trace_fee(-3.24, "g1")) == "Water -2.92, School -0.32"
  _ = register.refunded(-103.24, "g1")
  expect described(register.trace_fee(3.24, "g1")) == "Water 2.92, School 0.32"
  expect described(register.trace_fee(-1, "g2")) == "unknown_gift"
}
