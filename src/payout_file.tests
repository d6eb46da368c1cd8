import ./helpers { headings, listed, parsed }

fn refusal(text: Str) -> Text {
  _ = parsed(text) catch e { return "{e}" }
  "accepted"
}

test "reads each type of line" {
  payout = parsed(
    headings + """
      gift,g1,,103.00,,Water=60%;School=40%,3.00
      fee,f1,,-3.29,g1,,
      deposit,d1,2027-01-08,64.71,,,
      refund,r1,,-25,,,
      reserve,h1,,-10,,,0.00
      """
  )
  expect "{payout.header.id} {payout.header.date} {payout.header.amount}" == "d1 2027-01-08 64.71"
  :gift(gift) = payout.lines[0].item else panic("expected a gift")
  expect listed(gift.given) == "Water 60.00, School 40.00"
  expect listed(gift.cover) == "Water 1.80, School 1.20"
  expect payout.lines[1..] == [
    Line { id: "f1", item: :fee(Fee { amount: -3.29, gift_id: "g1" }) },
    Line { id: "r1", item: :refund(Refund { amount: -25, gift_id: none }) },
    Line { id: "h1", item: :reserve(-10) },
  ]
}

test "reads a spreadsheet's file, with other columns in another order" {
  text = "\u{feff}Donor, Amount,Type,ID,Date,Gift,Cover,Funds\r\n,5,Deposit,d1,2027-01-08,,,\r\n"
    + "\r\n,,,,,,,\r\n"
    + "\"Lee, Ann\", 5 ,GIFT, g1,yesterday,,,\"Food, shelter\"\r\n"
  expect parsed(text)
    == parsed(headings + "deposit,d1,2027-01-08,5,,,\ngift,g1,,5,,\"Food, shelter\",")
}

test "other columns may share a name" {
  text = "type,id,date,amount,gift,funds,cover,Note,Note\ndeposit,d1,2027-01-08,0,,,,a,b"
  expect refusal(text) == "accepted"
}

table Heading | text: Str {
  note        | "Note"
  same_note   | " NOTE"
  empty       | ""
  blank       | " "
  near_miss   | "fund"
}

data OtherColumn { heading: Heading, position: u8, cell: Text }

test "other columns change nothing, whatever they're named or hold" (others: List<OtherColumn>) {
  text = headings + "deposit,d1,2027-01-08,4,,,\ngift,g1,,5,,Water,1\nfee,f1,,-1,g1,,"
  var out = csv.Writer.for_programs(',')
  for at, row in csv.rows(text, ',') {
    var cells = copy row
    for other in others {
      cell: Text = if at == 0 { other.heading.text } else { other.cell }
      cells.insert(Int(other.position) % (cells.size + 1), cell)
    }

    out.write_row(cells)
  }

  expect parsed(out.take_text()) == parsed(text)
}

test "a column that's read can't be there twice" {
  expect refusal(headings.replace("\n", each(",funds", ", Amount")))
    == "line 1: two columns have the same name"
}

test "a file that doesn't explain one deposit is refused" {
  deposit = headings + "deposit,d1,2027-01-08,5,,,\n"
  expect refusal(deposit + "gift,g1,,5.01,,,")
    == "the deposit is 5.00, but its lines add up to 5.01"
  expect refusal(deposit) == "the deposit is 5.00, but its lines add up to 0.00"
  expect refusal(deposit + "deposit,d2,2027-01-08,5,,,")
    == "line 3: a file can have only one deposit"
  expect refusal(headings + "gift,g1,,5,,,") == "there's no deposit line"
  expect refusal(headings.replace("funds", "fund")) == "there's no column named funds"
  expect refusal("") == "there's no column named type"
}

test "amounts whose totals wouldn't fit are refused" {
  expect refusal(
    headings + """
      deposit,d1,2027-01-08,1,,,
      gift,g1,,92233720368547758.07,,,
      fee,f1,,-92233720368547758.07,,,
      gift,g2,,1,,,
      """
  ) == "the amounts are too large to add up"
}

test "a bad line is refused, with its number" {
  cases: [(Str, Problem)] = [
    ("payment,p1,,5,,,", :bad_type),
    ("gift,,,5,,,", :no_id),
    ("gift,g\t1,,5,,,", :bad_id),
    ("refund,r1,,-5,\"g\n1\",,", :bad_id),
    ("gift,g1,,,,,", :bad_amount),
    ("deposit,d1,2027-02-30,5,,,", :undated(:deposit)),
    ("gift,g1,,0,,,", :gift_sign),
    ("refund,r1,,5,g1,,", :refund_sign),
    ("refund,r1,,0,g1,,", :refund_sign),
    ("gift,g1,,5,,,5", :bad_cover),
    ("gift,g1,,5,,,-1", :bad_cover),
    ("gift,g1,,5,,,yes", :bad_cover),
    ("refund,r1,,-5,g1,Water,", :not_a_gift),
    ("fee,f1,,-5,g1,,1", :not_a_gift),
  ]

  for (line, problem) in cases { expect refusal(headings + line) == "line 2: {problem}" }

  expect refusal(headings + "gift,g1,,5,,A=99%,")
    == "line 2: the funds' percentages don't add up to 100"
  expect parsed(headings + each("gift,g1,,1,500.00,,,", "gift,g1,,5", "gift,\"g1")) fails Invalid {
    line: 2,
    ..,
  }
}

test "a line of an unknown type is told of every type that there is, and no other" {
  message = refusal(headings + "payment,p1,,5,,,").trim_prefix("line 2: the type must be ")
  expect message.replace(" or ", ", ") == RowType.all.map(kind => kind.name).join(", ")
}

table Cell       | text: Str {
  empty          | ""
  blank          | " "
  own_id         | "g1"
  padded_id      | " g1 "
  id_in_capitals | "G1"
  other_id       | "g2"
  fund           | "Water"
  funds          | "Water=60%;School=40%"
  number         | "3.00"
}

// The cells from `gift` to `cover` have no fixed form, so any of them may slip into another's
// place.
test "whatever follows a gift's amount is its id, a fund or its cover, or else is refused" {
  (gift, funds, cover) = (each(Cell.all), each(Cell.all), each(Cell.all))
  text = "{headings}deposit,d1,2027-01-08,5,,,\ngift,g1,,5,{gift.text},{funds.text},{cover.text}"
  if gift is not :empty | :blank | :own_id | :padded_id {
    expect refusal(text).starts_with("line 3: ")
    if cover is :empty | :blank | :number { expect refusal(text).ends_with("\"{gift.text}\"") }
  } else if cover is not :empty | :blank | :number {
    expect refusal(text) == "line 3: {Problem.bad_cover}"
  } else {
    :gift(read) = parsed(text).lines[0].item else panic("expected a gift")
    expect read.given[0].fund
      == if funds is :empty | :blank { "General" } else { funds.text.cut('=').0.trim() }
    expect read.cover.sum(share => share.amount) == if cover is :number { 3 } else { 0 }
  }
}

test "a bad settlement is refused, with the id at fault, wherever its header is" {
  cases: [(Str, Problem)] = [
    ("payment,x,,-5,g1,,", :cannot_be_held),
    ("gift,x,,5,,Water,", :cannot_be_held),
    ("reserve,x,,-5,,,", :cannot_be_held),
    ("refund,x,,-5,,,", :gift_or_funds),
    ("fee,x,,-5,,,", :gift_or_funds),
    ("refund,x,,-5,g1,Water,", :gift_or_funds),
    ("fee,x,,-5,g1,,1", :gift_or_funds),
    ("refund,x,,5,g1,,", :refund_sign),
    ("refund,x,,0,g1,,", :refund_sign),
    ("refund,x,,5,,Water,", :refund_sign),
    ("refund,x,,0,,Water,", :refund_sign),
    ("refund,x,,-5,,Water,1", :gift_or_funds),
    ("refund,x,,-5,,A=1;B=3,", :wrong_parts),
    ("fee,x,,0,,A=1,", :wrong_parts),
    ("refund,x,,,g1,,", :bad_amount),
  ]

  settlement = "Settlement,s1,2027-02-10,-5,,,"
  for (line, problem) in cases {
    expect refusal("{headings}{settlement}\n{line}") == "line 3: x: {problem}"
    expect refusal("{headings}{line}\n{settlement}") == "line 2: x: {problem}"
  }

  expect refusal("{headings}{settlement}\nfee,f1,,-4,g1,,0.00")
    == "s1: the settlement is -5.00, but its lines add up to -4.00"
  expect refusal(headings + "settlement,s1,,0,,,") == "line 2: s1: {Problem.undated(:settlement)}"
}

test "a settlement shares its file with no deposit or other settlement" {
  (deposit, settlement) = ("deposit,d1,2027-02-10,0,,,\n", "settlement,s1,2027-02-10,0,,,\n")
  reason = "a settlement needs a file of its own"
  expect refusal(headings + settlement + deposit) == "line 3: d1: {reason}"
  expect refusal(headings + each(deposit, settlement) + settlement) == "line 3: s1: {reason}"
}

test "a line with several faults is refused for its cells before its place in the file" {
  (deposit, settlement) = ("deposit,d1,2027-02-10,0,,,\n", "settlement,s1,2027-02-10,0,,,\n")
  cases: [(Str, Str, Str)] = [
    (deposit, "settlement,x,,0,,Water,", "only a gift can have funds or a cover"),
    (deposit, "settlement,x,,0,,,", "x: a settlement needs a file of its own"),
    (deposit, "deposit,x,,0,,,", "a file can have only one deposit"),
    (settlement, "deposit,x,,0,,,1", "x: only a gift can have funds or a cover"),
    (settlement, "gift,,,5,,,", "the id is missing"),
    (settlement, "payment,,,5,,,", "a settlement's lines must be refunds or fees"),
  ]

  for (first, line, reason) in cases {
    expect refusal("{headings}{first}{line}") == "line 3: {reason}"
  }
}

fn assigned(amount: Str, funds: Str) -> Text {
  payout = parsed("{headings}fee,f1,,{amount},,{funds},\nsettlement,s1,2027-02-10,{amount},,,")
  :assigned_fee(fee) = payout.lines[0].item else panic("expected an assigned fee")
  listed(fee.parts)
}

test "a settlement's funds divide an amount of either sign, or of zero" {
  expect assigned("-0.03", "A=50%;B=50%") == "A -0.02, B -0.01"
  expect assigned("0.03", "A=50%;B=50%") == "A 0.02, B 0.01"
  expect assigned("-3", "A=1;general=1;a=1") == "A -2.00, General -1.00"
  expect assigned("0", each("A=50%;B=50%", "A=0;B=0")) == "A 0.00, B 0.00"
  expect assigned("-92233720368547758.07", each("A", "A=100%")) == "A -92233720368547758.07"
}
