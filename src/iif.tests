// Compares the written journal with a slow model that moves one cent at a time. The model writes
// payout files as text, reads the journal as text, and shares no arithmetic with the program.
import ./designations { Funds }
import ./helpers { file_of }
import ./history { Source }
import ./payout_file

fn journal_for(files: [Text]) -> Text {
  var funds = Funds("General"), sources = List<Source>()
  for lines in files {
    payout = payout_file.parse(file_of(lines), edit funds)
    sources.push(Source { file: "payout.csv", payout, gets_entry: true })
  }

  chart = Chart {
    bank: "bank",
    gifts: "gifts",
    cover: "cover",
    fees: "fees",
    refunds: "refunds",
    reserve: "reserve",
    review: "review",
  }

  render(history.entries(sources, "General"), chart)
}

test "a fund's name keeps to its own cell" {
  text = journal_for([`deposit,d1,2027-12-31,5,,,` + "\n" + `gift,g1,,5,,"The ""Big"" One",`])
  expect text.lines()[4].replace("\t", "|")
    == `SPL|GENERAL JOURNAL|12/31/2027|gifts|"The ""Big"" One"|-5.00|d1|Gifts`
}

const fund_names: List<Text> = ["A", "B", "C"]

type Cents = Int where 0 <= it <= 30
type GiftNumber = Int where 0 <= it <= 2

type Step =
  | gift(given: [Cents; 3], cover: Cents)
  | fee(cents: Cents, is_returned: Bool, gift: GiftNumber?)
  | refund(cents: Cents, gift: GiftNumber)
  | reserve(cents: i8)

type Steps = List<Step> where it.size <= 12
type Days = List<Steps> where it.size <= 5

type ModelGift {
  given: List<Int>,
  cover: List<Int>,
  given_back: List<Int> = [0, 0, 0],
  cover_back: List<Int> = [0, 0, 0],
}

// One payout's file, and the debits that it should lead to, by account and fund.
type ModelPayout {
  day: Int,
  lines: List<Text> = [],
  deposit: Int = 0,
  debits: Map<(Text, Text), Int> = Map(),
}

fn dollars(cents: Int) -> Text {
  "{if cents < 0 { "-" } else { "" }}{cents.abs() / 100}.{(cents.abs() % 100).zero_pad(2)}"
}

// Gives each cent to the fund that's furthest below its exact part.
fn spread(cents: Int, weights: [Int]) -> List<Int> {
  var parts = weights.map(_ => 0)
  for _ in 0..cents.abs() {
    excess = List.filled_by(weights.size, i => parts[i] * weights.sum() - cents.abs() * weights[i])
    parts[excess.find_min_by(each => each) else panic("there are funds")] += 1
  }

  parts.map(part => part * cents.sign())
}

// Takes each cent from the fund that would owe it soonest, of those still below their exact part.
fn take_back(cents: Int, received: [Int], edit back: List<Int>) -> List<Int> {
  (whole, goal) = (received.sum(), back.sum() + cents)
  var taken = received.map(_ => 0)
  for reached in 1..=whole {
    for i, part in received {
      if back.sum() < goal
          and back[i] * whole < goal * part
          and (back[i] + 1) * whole <= reached * part {
        back[i] += 1
        taken[i] += 1
      }
    }
  }

  taken
}

fn ModelPayout.write(edit self, kind: Str, cents: Int, last_cells: Str, id: Text? = none) {
  @lines.push("{kind},{id else "{@day}-{@lines.size}"},,{dollars(cents)},{last_cells}")
  @deposit += cents
}

fn ModelPayout.debit(edit self, account: Str, fund: Str, cents: Int) {
  @debits.get_or_insert((account, fund), 0) += cents
}

fn ModelPayout.debit_funds(edit self, account: Str, parts: [Int]) {
  for i, cents in parts { @debit(account, fund_names[i], cents) }
}

fn ModelPayout.give(edit self, given: [Int], cover: Int, edit gifts: List<ModelGift>) {
  designation = List.filled_by(3, i => "{fund_names[i]}={dollars(given[i])}").join(";")
  @write("gift", given.sum() + cover, ",{designation},{dollars(cover)}", "g{gifts.size}")
  @debit_funds("gifts", given.map(cents => -cents))
  @debit_funds("cover", spread(-cover, given))
  gifts.push(ModelGift { given, cover: spread(cover, given) })
}

fn ModelPayout.refund(edit self, cents: Int, number: Int, edit gifts: List<ModelGift>) {
  @write("refund", -cents, "g{number},,")
  if number >= gifts.size { return @debit("review", "", cents) }
  edit gift = gifts[number]
  from_given = min(cents, gift.given.sum() - gift.given_back.sum())
  if cents - from_given > gift.cover.sum() - gift.cover_back.sum() {
    return @debit("review", "", cents)
  }

  @debit_funds("refunds", take_back(from_given, gift.given, edit gift.given_back))
  @debit_funds("refunds", take_back(cents - from_given, gift.cover, edit gift.cover_back))
}

fn model_payout(day: Int, steps: [Step], edit gifts: List<ModelGift>) -> ModelPayout {
  var payout = ModelPayout { day }, common_fees = 0
  earlier_gifts = gifts.size
  for step in steps {
    if step is :gift(given, cover) and given.any(cents => cents > 0) {
      payout.give(given.map(cents => Int(cents)), cover, edit gifts)
    }
  }

  for step in steps {
    match step {
      :gift(_, _) => {}
      :fee(size, is_returned, gift) => {
        cents: Int = if is_returned { -size } else { size }
        payout.write("fee", -cents, if gift is some(number) { "g{number},," } else { ",," })
        match gift {
          none => common_fees += cents
          some(number) if number < gifts.size =>
            payout.debit_funds("fees", spread(cents, gifts[number].given))
          else => payout.debit("review", "", cents)
        }
      }
      :refund(cents, gift) => payout.refund(cents + 1, gift, edit gifts)
      :reserve(cents) => {
        payout.write("reserve", cents, ",,")
        payout.debit("reserve", "", -Int(cents))
      }
    }
  }

  if gifts.size == earlier_gifts {
    payout.debit("fees", "General", common_fees)
  } else {
    raised = List.filled_by(3, i => gifts[earlier_gifts..].sum(gift => gift.given[i]))
    payout.debit_funds("fees", spread(common_fees, raised))
  }

  payout.debit("bank", "", payout.deposit)
  payout.debits.retain((_, cents) => cents != 0)
  payout.lines.push("deposit,d{day},2027-01-0{day + 1},{dollars(payout.deposit)},,,")
  payout
}

// Returns each entry's debits by account and fund, leaving out those that come to zero.
fn read_journal(text: Str) -> List<Map<(Text, Text), Int>> {
  var entries = List<Map<(Text, Text), Int>>()
  for line in text.lines()[3..] {
    cells = line.split('\t').list()
    if cells[0] == "TRNS" { entries.push(Map()) }
    edit debits = entries[entries.size - 1]
    if cells[0] == "ENDTRNS" {
      debits.retain((_, cents) => cents != 0)
    } else {
      cents = cells[5].replace(".", "").to_int() else panic("expected an amount")
      debits.get_or_insert((cells[3], cells[4]), 0) += cents
    }
  }

  entries
}

test "the written journal balances, and matches the model to the cent" (days: Days) {
  var gifts = List<ModelGift>(), expected = List<ModelPayout>()
  for day, steps in days { expected.push(model_payout(day, steps, edit gifts)) }

  written = read_journal(journal_for(expected.map(payout => payout.lines.join("\n")).reversed()))
  expect written.all(debits => debits.values().sum() == 0)
  expect written == expected.map(payout => payout.debits)
}
