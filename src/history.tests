import ./helpers { payout_of }

fn wanted(file: Str, lines: Str) -> Source {
  Source { file, payout: payout_of(lines), gets_entry: true }
}

fn earlier(file: Str, lines: Str) -> Source { Source { ..wanted(file, lines), gets_entry: false } }

// Describes each entry as in "d2: A 0.01, review 5.00".
fn summaries(take sources: List<Source>) -> List<Text> {
  History(sources).books("General").entries.map(entry => {
    splits = entry.splits.map(split => "{split.fund else split.account.name} {split.debit}")
    "{entry.header.id}: {splits.join(", ")}"
  })
}

const gift = "deposit,d5,2027-01-05,1,,,\ngift,g1,,1,,A=50%;B=50%,"

fn refund(id: Str, date: Str, amount: Str) -> Text {
  "deposit,{id},{date},-{amount},,,\nrefund,{id},,-{amount},g1,,"
}

test "an earlier refund counts, in whatever order the files are given" {
  var sources: List<Source> = [
    earlier("a", gift),
    earlier("b", refund("d9", "2027-01-06", "0.25")),
    wanted("c", refund("d1", "9999-12-31", "0.75")),
  ]

  sources.swap(each(0..3), each(0..3))
  expect summaries(sources) == ["d1: A 0.37, B 0.38"]
}

test "a refund finds a gift from the same day, and not one from a later day" {
  expect summaries([wanted("a", refund("d1", "2027-01-05", "1")), earlier("b", gift)])
    == ["d1: A 0.50, B 0.50"]
  expect summaries([wanted("a", refund("d9", "2027-01-04", "1")), earlier("b", gift)])
    == ["d9: review 1.00"]
}

test "a deposit that's given twice counts once" {
  half = refund("d6", "2027-01-06", "0.50")
  rest = refund("d7", "2027-01-07", "0.50")
  expect summaries([
    earlier("a", gift),
    earlier("b", half),
    wanted("c", half),
    wanted("d", rest),
    earlier("e", rest),
  ]) == ["d6: A 0.25, B 0.25", "d7: A 0.25, B 0.25"]
}

test "two versions of a deposit are refused" {
  other = each(gift.replace("B=", "C="), gift.replace("01-05", "01-06"))
  expect summaries([earlier("a", gift), wanted("b", other)]) fails :changed_deposit("d5", "a", "b")
}

test "a line that comes twice is refused, but types don't share ids" {
  expect summaries([
    earlier("a", gift),
    wanted("b", gift.replace("d5", "d6")),
  ]) fails :repeated_line("gift g1", "a", "b")
  twice = "deposit,d1,2027-01-05,-2,,,\nrefund,x,,-1,,,\nrefund,x,,-1,,,"
  expect summaries([wanted("a", twice)]) fails :repeated_line("refund x", "a", "a")
  expect summaries([wanted("a", "deposit,x,2027-01-05,4,,,\ngift,x,,5,,,\nfee,x,,-1,x,,")])
    == ["x: General -5.00, General 1.00"]
}

fn dependencies(history: History) -> List<Text> {
  history.dependents()
    .map(each => "{each.header.id}'s {each.line.description()} on {each.posted_id}")
}

test "a refund puts only later refunds of its gift out of date, in payouts with no entry" {
  history = History([
    earlier("a", gift),
    earlier("before", refund("d6", "2027-01-06", "0.10")),
    wanted("posted", refund("d7", "2027-01-06", "0.10")),
    earlier("twice", refund("d8", "2027-01-06", "0.10") + "\nrefund,x,,-1,g1,,\nreserve,x,,1,,,"),
    earlier("other gift", refund("d9", "2027-01-06", "0.10").replace("g1", "g2")),
    wanted("also posted", refund("d2", "2027-01-07", "0.10")),
    earlier("next day", refund("d1", "2027-01-08", "0.10")),
  ])

  expect dependencies(history) == [
    "d8's refund d8 for gift g1 on d7",
    "d1's refund d1 for gift g1 on d7",
    "d1's refund d1 for gift g1 on d2",
  ]
}

test "a gift puts its refunds and fees out of date, from its own day on" {
  history = History([
    earlier("day before", refund("d9", "2027-01-04", "0.10")),
    earlier("same day", refund("d1", "2027-01-05", "0.10")),
    wanted("posted", gift),
    earlier("other gift", refund("d6", "2027-01-06", "0.10").replace("g1", "g2")),
    earlier("fee", refund("d7", "2027-01-06", "0.10").replace("refund", "fee")),
  ])

  expect dependencies(history)
    == ["d1's refund d1 for gift g1 on d5", "d7's fee d7 for gift g1 on d5"]
}

fn settlement(id: Str, date: Str, kind: Str) -> Text {
  "settlement,{id},{date},-0.10,,,\n{kind},{id},,-0.10,g1,,"
}

test "a settled refund puts later refunds out of date, but not those of its day's deposits" {
  history = History([
    earlier("a", gift),
    earlier("same day", refund("z", "2027-01-06", "0.10")),
    earlier("before", settlement("s1", "2027-01-06", "refund")),
    wanted("posted", settlement("s2", "2027-01-06", "refund")),
    earlier("after", settlement("s3", "2027-01-06", "refund")),
    earlier("fee", settlement("s4", "2027-01-06", "fee")),
    earlier("next day", refund("d1", "2027-01-07", "0.10")),
  ])

  expect dependencies(history)
    == ["s3's refund s3 for gift g1 on s2", "d1's refund d1 for gift g1 on s2"]
}
