import ./history { earlier, gift, refund, with_entry }

fn dependencies(history: History) -> List<Text> {
  find(history).map(each => "{each.header.id}'s {each.line.description()} on {each.depends_on}")
}

test "a refund puts only later refunds of its gift out of date, in payouts with no entry" {
  history = History([
    earlier("a", gift),
    earlier("before", refund("d6", "2027-01-06", "0.10")),
    with_entry("posted", refund("d7", "2027-01-06", "0.10")),
    earlier("twice", refund("d8", "2027-01-06", "0.10") + "\nrefund,x,,-1,g1,,\nreserve,x,,1,,,"),
    earlier("other gift", refund("d9", "2027-01-06", "0.10").replace("g1", "g2")),
    with_entry("also posted", refund("d2", "2027-01-07", "0.10")),
    earlier("next day", refund("d1", "2027-01-08", "0.10")),
  ])

  expect dependencies(history) == [
    "d8's refund d8 for gift g1 on d7",
    "d1's refund d1 for gift g1 on d7",
    "d1's refund d1 for gift g1 on d2",
  ]
}

test "a gift puts its refunds and fees out of date, from its own day on" {
  history = History([
    earlier("day before", refund("d9", "2027-01-04", "0.10")),
    earlier("same day", refund("d1", "2027-01-05", "0.10")),
    with_entry("posted", gift),
    earlier("other gift", refund("d6", "2027-01-06", "0.10").replace("g1", "g2")),
    earlier("fee", refund("d7", "2027-01-06", "0.10").replace("refund", "fee")),
  ])

  expect dependencies(history)
    == ["d1's refund d1 for gift g1 on d5", "d7's fee d7 for gift g1 on d5"]
}

fn settlement(id: Str, date: Str, kind: Str) -> Text {
  "settlement,{id},{date},-0.10,,,\n{kind},{id},,-0.10,g1,,"
}

test "a settled refund puts later refunds out of date, but not those of its day's deposits" {
  history = History([
    earlier("a", gift),
    earlier("same day", refund("z", "2027-01-06", "0.10")),
    earlier("before", settlement("s1", "2027-01-06", "refund")),
    with_entry("posted", settlement("s2", "2027-01-06", "refund")),
    earlier("after", settlement("s3", "2027-01-06", "refund")),
    earlier("fee", settlement("s4", "2027-01-06", "fee")),
    earlier("next day", refund("d1", "2027-01-07", "0.10")),
  ])

  expect dependencies(history)
    == ["s3's refund s3 for gift g1 on s2", "d1's refund d1 for gift g1 on s2"]
}
