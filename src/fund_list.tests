fn refusal(text: Str) -> Text {
  _ = parse(text, "General") catch e { return "{e}" }
  "accepted"
}

test "a byte-order mark, blank lines and spaces around a name are ignored" {
  expect refusal(each("General", "\u{feff}General\n", "\r\n \t\r\n  GENERAL\u{a0}\r\n\r\n"))
    == "accepted"
}

test "a list can have just the names that --general-fund takes" {
  expect refusal("General\n{each("Roof, east", "A=B;C", "\"Big\" one")}") == "accepted"
  expect parse(
    "General\n\n{each("=A1", " +A", "-A", "@A", "A\tB", "A\rB", "A\u{0}")}",
    "General",
  ) fails :bad_name(3)
}

test "a list can't have a fund twice, however it's typed" {
  again = each("École", "ÉCOLE", "E\u{301}cole")
  expect refusal("École\nGeneral\n {again} ") == "line 3: {again} is already listed, as École"
  expect refusal("École\nGeneral\nEcole") == "accepted"
}

test "a list has to have the general fund" {
  expect refusal(each("", "\u{feff}", "Water\n", "General, Water"))
    == "the general fund, General, isn't listed (see --general-fund)"
}
