import time
import ./closings { Successors }
import ./designations { Funds }
import ./fund_list

// Each row has all the ways to type one letter, and no two rows are the same letter.
table Letter      | typings: Str {
  i               | "i I ı İ I\u{307} i\u{307} ı\u{307} İ\u{307}"
  i_acute         | "í Í i\u{301} ı\u{301} İ\u{301}"
  i_diaeresis     | "ï Ï I\u{308} ı\u{308}"
  i_dot_below     | "ị Ị ı\u{323} İ\u{323} I\u{323}\u{307}"
  i_acute_and_dot | "í\u{307} I\u{301}\u{307} ı\u{301}\u{307}"
  s               | "s S"
  s_cedilla       | "ş Ş s\u{327}"
  z               | "z Z"
  z_dot           | "ż Ż Z\u{307}"
  z_two_dots      | "ż\u{307} Z\u{307}\u{307}"
  sigma           | "σ ς Σ"
}

fn Letter.ways(self) -> List<Str> { @typings.split(' ').list() }

// Checks each place where the program asks whether two names are the same fund.
fn check_matching(first: Str, second: Str, is_same: Bool) {
  var funds = Funds("General")
  expect funds.designate(2, "{first}=1;{second}=1", Successors()).map(share => share.fund).join(";")
    == if is_same { "{first}" } else { "{first};{second}" }

  expect fund_list.parse("General\n{first}", "General").is_unlisted(second) == not is_same
  expect is_list("General\n{first}\n{second}", "General") == not is_same
  expect is_list(first, second) == is_same

  day = time.Date.parse("2027-03-01") else panic("expected a date")
  expect closings.parse(["{day}:{first}=New"], funds).on(day).in_place_of(second)
    == if is_same { "New" } else { second }
  expect can_close(["{day}:{first}={second}"], "General") == not is_same
  expect can_close(["{day}:{first}=New", "{day}:{second}=New"], "General") == not is_same
  expect can_close(["{day}:{first}=New"], second) == not is_same
}

fn is_list(text: Str, general: Name) -> Bool {
  _ = fund_list.parse(text, general) catch _ { return false }
  true
}

fn can_close(values: [Text], general: Name) -> Bool {
  _ = closings.parse(values, Funds(general)) catch _ { return false }
  true
}

test "two letters match just if they're the same letter, however each is typed" {
  (first, second) = (each(Letter.all), each(Letter.all))
  for ours in first.ways() {
    for theirs in second.ways() { check_matching(ours, theirs, first == second) }
  }
}

// One place in two names, where the second has another letter if there's an `other`.
data Place { letter: Letter, other: Letter?, first_way: u8, second_way: u8 }
type Places = List<Place> where 1 <= it.size <= 4

fn Letter.typed(self, way: u8) -> Text { @ways()[Int(way) % @ways().size] }

test "two names are one fund just if they have the same letters" (places: Places) {
  check_matching(
    places.map(place => place.letter.typed(place.first_way)).join(""),
    places.map(place => (place.other else place.letter).typed(place.second_way)).join(""),
    places.all(place => place.other is none or place.other == place.letter),
  )
}
