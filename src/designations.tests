import ./helpers { listed }

fn designated(amount: Money, designation: Str) -> Text {
  var funds = Funds("General")
  listed(funds.designate(amount, designation, Successors()))
}

expect designated(50, "") == "General 50.00"
expect designated(50, "Clean Water") == "Clean Water 50.00"
expect designated(50, "Water=30; School = 20.00") == "Water 30.00, School 20.00"
expect designated(50, "Water=60%;School=40 %") == "Water 30.00, School 20.00"
expect designated(0.05, "A=50%;B=50%;C=0%") == "A 0.03, B 0.02, C 0.00"
expect designated(10, "A=33.33%;B=33.33%;C=33.34%") == "A 3.33, B 3.33, C 3.34"

test "names that differ only in case are one fund" {
  expect designated(50, "École=30;école=15;GENERAL=5") == "École 45.00, General 5.00"
}

test "a designation that doesn't add up is refused" {
  expect designated(50, each("A=30;B=19.99", "A=60;B=40", "A=0")) fails :wrong_amounts
  expect designated(50, "A=92233720368547758.07;A=92233720368547758.07") fails :wrong_amounts
  expect designated(50, each("A=33%;B=33%;C=33%", "A=101%")) fails :wrong_percentages
}

test "an unclear designation is refused" {
  expect designated(100, "A=60%;B=40") fails :mixed
  expect designated(
    50,
    each("A;B", "A 60%;B 40%", "A=30,B=20", "A=60;B=-10", "A=", "A=50;"),
  ) fails :bad_part
  expect designated(50, each("=50", "A\tB", "A\nB", "@SUM(A1)", "-1+2")) fails :bad_name
}
