import ./fund_list

fn day(text: Str) -> time.Date { time.Date.parse(text) else panic("expected a date") }

fn in_place_of(name: Str, date: Str, values: [Text]) -> Text {
  parse(values, Funds("General")).on(day(date)).in_place_of(name)
}

fn refusal(values: [Text], funds: Funds = Funds("General")) -> Text {
  _ = parse(values, funds) catch e { return "{e}" }
  "accepted"
}

test "a successor has a fund's place from its closing day on" {
  values: List<Text> = ["2027-03-01:Roof=Building"]
  expect in_place_of("Roof", each("0001-01-01", "2027-02-28"), values) == "Roof"
  expect in_place_of("Roof", each("2027-03-01", "9999-12-31"), values) == "Building"
  expect in_place_of("water", "2027-03-01", values) == "water"
}

test "the names are matched as a gift's are, and may hold a colon or a comma" {
  expect in_place_of("e\u{301}cole", "2027-03-01", ["2027-03-01: ÉCOLE\u{a0}= New "]) == "New"
  expect in_place_of("Hall:Roof", "2027-03-01", ["2027-03-01:Hall:Roof=Hall:A, B"]) == "Hall:A, B"
}

test "a successor that has closed too gives way to its own, whichever closed first" {
  var values: List<Text> = ["2027-03-01:A=b", "2027-06-01:B=C", "2027-01-01:C=D", "2027-09-01:E=A"]
  values.swap(each(0..4), each(0..4))
  expect in_place_of("A", "2027-02-28", values) == "A"
  expect in_place_of("A", "2027-05-31", values) == "b"
  expect in_place_of("A", "2027-06-01", values) == "D"
  expect in_place_of("E", "2027-08-31", values) == "E"
  expect in_place_of("E", "2027-09-01", values) == "D"
}

test "a value of another form is refused" {
  value = each("", "Roof=Building", "2027-03-01", "2027-03-01:Roof", "Roof=Building:2027-03-01")
  expect refusal([value])
    == "--close \"{value}\": write DATE:FUND=SUCCESSOR, as in 2027-03-01:Roof=Building"
}

test "an impossible date is refused" {
  date = each("2027-02-29", "2027-13-01", "2027-3-1", "03/01/2027", "")
  expect refusal(["{date}:A=B"])
    == "--close \"{date}:A=B\": \"{date}\" isn't a date such as 2027-03-01"
  expect refusal(["2028-02-29:A=B"]) == "accepted"
}

test "a name that no gift could have is refused, even if it's listed" {
  funds = each(Funds("General"), fund_list.parse("General\nRoof\nA;B\nA=B", "General"))
  name = each("", "A;B", "A\tB", "+A", "-A", "@A")
  value = each("2027-03-01:{name}=Roof", "2027-03-01:Roof={name}")
  expect refusal([value], funds).starts_with("--close \"{value}\": no gift could name \"{name}\", ")
  expect parse(["2027-03-01:Roof=A=B"], funds) fails :bad_name(_, "A=B")
}

test "the general fund can't be closed, whatever it's called" {
  expect refusal(["2027-03-01:GENERAL=A"])
    == "--close \"2027-03-01:GENERAL=A\": GENERAL is the general fund, which can't be closed"
  expect parse(["2027-03-01:any=A"], Funds("Any")) fails :general_fund(_, "any")
  expect refusal(["2027-03-01:General=Any"], Funds("Any")) == "accepted"
}

test "no fund can be closed twice" {
  again = each("2027-03-01:roof=A", "2027-06-01:roof=B")
  expect refusal(["2027-03-01:Roof=A", again]) == "--close: roof is closed twice"
}

test "a circle is refused whatever its dates, and just its funds are named" {
  expect refusal(["2027-03-01:Roof=ROOF"]) == "--close: Roof can't be its own successor"
  expect refusal(["2027-03-01:In=A", "9999-12-31:A=B", "2027-01-01:C=a", "2027-06-01:B=C"])
    == "--close: the closings of these funds form a circle: A, B, C"
}

test "with a list, both names have to be on it" {
  funds = fund_list.parse("General\nRoof\nBuilding", "General")
  value = each("2027-03-01:Bilding=Roof", "2027-03-01:Roof=Bilding")
  expect refusal([value], funds) == "--close \"{value}\": \"Bilding\" isn't on the list of funds"
  expect refusal(["2027-03-01:ROOF=building"], funds) == "accepted"
}
