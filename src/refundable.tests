import ./helpers { listed, shares_of }

test "a refund comes out in the proportions that were received" {
  var sum = Refundable(shares_of([("Water", 60), ("School", 40)]))
  expect listed(sum.refund(25)) == "Water 15.00, School 10.00"
  expect sum.remaining() == 75
  expect listed(sum.refund(75)) == "Water 45.00, School 30.00"
}

test "the funds take turns at the odd cent" {
  var sum = Refundable(shares_of([("A", 1), ("B", 1), ("C", 1)]))
  expect listed(sum.refund(1)) == "A 0.34, B 0.33, C 0.33"
  expect listed(sum.refund(1)) == "A 0.33, B 0.34, C 0.33"
  expect listed(sum.refund(1)) == "A 0.33, B 0.33, C 0.34"
}

test "many tiny refunds don't all fall on the larger fund" {
  var sum = Refundable(shares_of([("Water", 60), ("School", 40)]))
  for _ in 0..100 { _ = sum.refund(0.01) }
  expect sum.stakes.map(stake => stake.refunded) == [60, 40]
}

test "the largest sum can be refunded" {
  var sum = Refundable(shares_of([("A", 92233720368547758.00), ("B", 0.07)]))
  expect listed(sum.refund(92233720368547758.06)) == "A 92233720368547758.00, B 0.06"
  expect listed(sum.refund(0.01)) == "A 0.00, B 0.01"
}

// A refund's time grows with the square of the number of funds, so the drawn lists are kept short.
type Amounts = List<u8> where it.size <= 40

test "after any refunds each fund is within a cent of its part, and in the end is paid off" (
  received: Amounts,
  refunds: Amounts,
) {
  var sum = Refundable(received.map(cents => Share { fund: "A", amount: Money.units(cents) }))
  var given_back = List.filled(received.size, 0), total = 0
  whole = received.sum(cents => Int(cents))
  for wanted in refunds.map(cents => Int(cents)) + [whole] {
    cents = min(wanted, whole - total)
    total += cents
    for i, share in sum.refund(Money.units(cents)) {
      expect share.amount >= 0
      given_back[i] += share.amount.units
      expect whole == 0 or (given_back[i] * whole - total * received[i]).abs() < whole
    }
  }

  expect given_back == received.map(cents => Int(cents))
}
