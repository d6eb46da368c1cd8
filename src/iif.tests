// Compares the written journal with the model's.
import ./helpers { file_of, parse_files }
import ./history { History }
import ./model { BusyGift, Plans }
import ./payouts { Source }

fn journal_for(files: [Text]) -> Text {
  payouts = parse_files(files.map(lines => file_of(lines)))
  sources = payouts.map(payout => Source { file: "payout.csv", payout, gets_entry: true })

  chart = Chart {
    bank: "bank",
    gifts: "gifts",
    cover: "cover",
    fees: "fees",
    refunds: "refunds",
    reserve: "reserve",
    review: "review",
  }

  render(History(sources).books("General").entries, chart)
}

test "a fund's name keeps to its own cell" {
  text = journal_for([`deposit,d1,2027-12-31,5,,,` + "\n" + `gift,g1,,5,,"The ""Big"" One",`])
  expect text.lines()[4].replace("\t", "|")
    == `SPL|GENERAL JOURNAL|12/31/2027|gifts|"The ""Big"" One"|-5.00|d1|Gifts`
}

test "a deposit's id isn't written as a formula" {
  expect journal_for(["deposit,=1+1,2027-12-31,0,,,"]).lines()[3].replace("\t", "|")
    == "TRNS|GENERAL JOURNAL|12/31/2027|bank||0.00|'=1+1|Deposit =1+1"
}

test "no text from a payout file begins a cell as a formula does" {
  lines = """
    deposit,DEPOSIT,2027-12-31,2,,,
    gift,GIFT,,5,,FUND,
    fee,FEE,,-1,UNKNOWN,,
    refund,RETURNED,,-1,UNKNOWN,,
    reserve,RESERVE,,-1,,,
    """
  place = each("DEPOSIT", "GIFT", "FUND", "FEE", "RETURNED", "UNKNOWN", "RESERVE")
  formula = "{each("", " ")}{each("=", "+", "-", "@")}A1"
  text = journal_for([lines.replace(place, formula)]) catch _ {
    expect place == "FUND"
    return
  }

  for row in csv.rows(text, '\t') {
    for cell in row {
      expect cell.trim().get(0) is not some('=' | '+' | '-' | '@') or cell.to_float() is not none
    }
  }
}

fn check_against_model(plans: Plans) {
  expected = model.payouts_for(plans)
  written = model.read_journal(journal_for(expected.map(payout => payout.text()).reversed()))
  expect written.all(debits => debits.values().sum() == 0)
  expect written == expected.map(payout => payout.debits)
}

test "the written journal balances, and matches the model to the cent" (plans: Plans) {
  check_against_model(plans)
}

test "a divided gift, with its fees and refunds, matches the model to the cent" (gift: BusyGift) {
  check_against_model(gift.plans())
}
