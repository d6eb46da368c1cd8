import ./helpers { listed, shares_of }

test "an amount is divided in proportion" {
  expect listed(divide(3.29, shares_of([("Water", 60), ("School", 40)])))
    == "Water 1.97, School 1.32"
  expect listed(divide(5, shares_of([("Water", 0), ("School", 40)]))) == "Water 0.00, School 5.00"
}

test "the first fund gets the odd cent on a tie, whatever the sign" {
  thirds = shares_of([("A", 1), ("B", 1), ("C", 1)])
  expect listed(divide(1, thirds)) == "A 0.34, B 0.33, C 0.33"
  expect listed(divide(-1, thirds)) == "A -0.34, B -0.33, C -0.33"
}

test "a fund's shares are added up" {
  expect listed(total_by_fund(shares_of([("B", 1), ("A", 2), ("B", -4)]))) == "B -3.00, A 2.00"
  expect total_by_fund([]).is_empty()
}
