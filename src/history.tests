import ./helpers { payout_of }

pub fn with_entry(file: Str, lines: Str) -> Source {
  Source { file, payout: payout_of(lines), gets_entry: true }
}

pub fn earlier(file: Str, lines: Str) -> Source {
  Source { ..with_entry(file, lines), gets_entry: false }
}

// Describes each entry as in "d2: A 0.01, review 5.00".
fn summaries(take sources: List<Source>) -> List<Text> {
  History(sources).books("General").entries.map(entry => {
    splits = entry.splits.map(split => "{split.fund else split.account.name} {split.debit}")
    "{entry.header.id}: {splits.join(", ")}"
  })
}

pub const gift = "deposit,d5,2027-01-05,1,,,\ngift,g1,,1,,A=50%;B=50%,"

pub fn refund(id: Str, date: Str, amount: Str) -> Text {
  "deposit,{id},{date},-{amount},,,\nrefund,{id},,-{amount},g1,,"
}

test "an earlier refund counts, in whatever order the files are given" {
  var sources: List<Source> = [
    earlier("a", gift),
    earlier("b", refund("d9", "2027-01-06", "0.25")),
    with_entry("c", refund("d1", "9999-12-31", "0.75")),
  ]

  sources.swap(each(0..3), each(0..3))
  expect summaries(sources) == ["d1: A 0.37, B 0.38"]
}

test "a refund finds a gift from the same day, and not one from a later day" {
  expect summaries([with_entry("a", refund("d1", "2027-01-05", "1")), earlier("b", gift)])
    == ["d1: A 0.50, B 0.50"]
  expect summaries([with_entry("a", refund("d9", "2027-01-04", "1")), earlier("b", gift)])
    == ["d9: review 1.00"]
}

test "a deposit that's given twice counts once" {
  half = refund("d6", "2027-01-06", "0.50")
  rest = refund("d7", "2027-01-07", "0.50")
  expect summaries([
    earlier("a", gift),
    earlier("b", half),
    with_entry("c", half),
    with_entry("d", rest),
    earlier("e", rest),
  ]) == ["d6: A 0.25, B 0.25", "d7: A 0.25, B 0.25"]
}

test "two versions of a deposit are refused" {
  other = each(gift.replace("B=", "C="), gift.replace("01-05", "01-06"))
  expect summaries([earlier("a", gift), with_entry("b", other)]) fails :changed_deposit(
    "d5",
    "a",
    "b",
  )
}

test "a line that comes twice is refused, but types don't share ids" {
  expect summaries([
    earlier("a", gift),
    with_entry("b", gift.replace("d5", "d6")),
  ]) fails :repeated_line("gift g1", "a", "b")
  twice = "deposit,d1,2027-01-05,-2,,,\nrefund,x,,-1,,,\nrefund,x,,-1,,,"
  expect summaries([with_entry("a", twice)]) fails :repeated_line("refund x", "a", "a")
  expect summaries([with_entry("a", "deposit,x,2027-01-05,4,,,\ngift,x,,5,,,\nfee,x,,-1,x,,")])
    == ["x: General -5.00, General 1.00"]
}
