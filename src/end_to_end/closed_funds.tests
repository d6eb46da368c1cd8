// --close, which gives a fund's further gifts to its successor.
import server/scenarios { CommandResult, read_file, run_command, write_file }
import ../main { journal_of, refusal, with_payouts }
import ../model { FundList, ModelClosings, Plans, Settlings }
import ./model_runs { is_any_fund_overdrawn, only_entry, paths_of, post, post_files, write_modeled }

const close_roof = "--close 2027-03-01:Roof=Building"

const before_closing =
  "deposit,po_1,2027-02-28,49.71,,,\ngift,g1,,51.50,,Roof,1.50\nfee,f1,,-1.79,g1,,"

const before_closing_entry = """
  TRNS|GENERAL JOURNAL|02/28/2027|Checking||49.71|po_1|Deposit po_1
  SPL|GENERAL JOURNAL|02/28/2027|Donations|Roof|-50.00|po_1|Gifts
  SPL|GENERAL JOURNAL|02/28/2027|Fees Covered by Donors|Roof|-1.50|po_1|Added by donors to cover fees
  SPL|GENERAL JOURNAL|02/28/2027|Processing Fees|Roof|1.79|po_1|Processing fees
  ENDTRNS
  """

test "from a fund's closing day on, its successor gets its gifts, covers and fees" with scenarios {
  on_the_day = """
    deposit,po_2,2027-03-01,69.71,,,
    gift,g2,,51.50,,roof,1.50
    fee,f2,,-1.79,g2,,
    gift,g3,,20.00,,Water,
    """
  entry = """
    TRNS|GENERAL JOURNAL|03/01/2027|Checking||69.71|po_2|Deposit po_2
    SPL|GENERAL JOURNAL|03/01/2027|Donations|Building|-50.00|po_2|Gifts
    SPL|GENERAL JOURNAL|03/01/2027|Fees Covered by Donors|Building|-1.50|po_2|Added by donors to cover fees
    SPL|GENERAL JOURNAL|03/01/2027|Processing Fees|Building|1.79|po_2|Processing fees
    SPL|GENERAL JOURNAL|03/01/2027|Donations|Water|-20.00|po_2|Gifts
    ENDTRNS
    """
  with_payouts([("a.csv", before_closing), ("b.csv", on_the_day)], () => {
    expect run_command("a.csv b.csv {close_roof}")
      == CommandResult { stdout: journal_of([before_closing_entry, entry]) }
  })
}

test "a gift that names both funds gives the successor both parts, before rounding" with scenarios {
  lines = """
    deposit,po_2,2027-03-02,9.01,,,
    gift,g1,,10.01,,Roof=30.00%;Water=40.00%;Building=30.00%,
    fee,f1,,-1.00,,,
    """
  entry = """
    TRNS|GENERAL JOURNAL|03/02/2027|Checking||9.01|po_2|Deposit po_2
    SPL|GENERAL JOURNAL|03/02/2027|Donations|Building|-6.01|po_2|Gifts
    SPL|GENERAL JOURNAL|03/02/2027|Processing Fees|Building|0.60|po_2|Processing fees
    SPL|GENERAL JOURNAL|03/02/2027|Donations|Water|-4.00|po_2|Gifts
    SPL|GENERAL JOURNAL|03/02/2027|Processing Fees|Water|0.40|po_2|Processing fees
    ENDTRNS
    """
  with_payouts([("a.csv", lines)], () => {
    expect run_command("a.csv {close_roof}") == CommandResult { stdout: journal_of([entry]) }
  })
}

test "a closing covers --earlier files, and a list spells its successor" with scenarios {
  gift = "deposit,po_2,2027-03-02,100.00,,,\ngift,g1,,100.00,,Roof=60.00;Water=40.00,"
  refund = "deposit,po_3,2027-04-01,-25.00,,,\nrefund,r1,,-25.00,g1,,"
  entry = """
    TRNS|GENERAL JOURNAL|04/01/2027|Checking||-25.00|po_3|Deposit po_3
    SPL|GENERAL JOURNAL|04/01/2027|Donation Refunds|Building|15.00|po_3|Refunds
    SPL|GENERAL JOURNAL|04/01/2027|Donation Refunds|Water|10.00|po_3|Refunds
    ENDTRNS
    """
  with_payouts([("old/a.csv", gift), ("b.csv", refund)], () => {
    write_file("funds.txt", "Building\nGeneral\nRoof\nWater\n")
    expect run_command("b.csv --funds funds.txt --close 2027-03-01:ROOF=building --earlier old")
      == CommandResult { stdout: journal_of([entry]) }
  })
}

test "a successor that has closed too passes its gifts on" with scenarios {
  may = "deposit,po_2,2027-05-31,25.00,,,\ngift,g1,,25.00,,Roof,"
  june = """
    deposit,po_3,2027-06-01,40.00,,,
    gift,g2,,25.00,,Roof,
    gift,g3,,10.00,,Building,
    gift,g4,,5.00,,,
    """
  entries = """
    TRNS|GENERAL JOURNAL|05/31/2027|Checking||25.00|po_2|Deposit po_2
    SPL|GENERAL JOURNAL|05/31/2027|Donations|Building|-25.00|po_2|Gifts
    ENDTRNS
    TRNS|GENERAL JOURNAL|06/01/2027|Checking||40.00|po_3|Deposit po_3
    SPL|GENERAL JOURNAL|06/01/2027|Donations|General|-40.00|po_3|Gifts
    ENDTRNS
    """
  with_payouts([("a.csv", may), ("b.csv", june)], () => {
    expect run_command("a.csv b.csv --close 2027-06-01:Building=General {close_roof}")
      == CommandResult { stdout: journal_of([entries]) }
  })
}

test "a settlement's funds are posted as written, even one that has closed" with scenarios {
  held = "deposit,po_2,2027-03-02,-15.00,,,\nfee,f7,,-15.00,g0,,"
  settlement = "settlement,s1,2027-03-10,-15.00,,,\nfee,f7,,-15.00,,Roof,"
  entry = """
    TRNS|GENERAL JOURNAL|03/10/2027|Held for Review||-15.00|s1|Settlement s1
    SPL|GENERAL JOURNAL|03/10/2027|Processing Fees|Roof|15.00|s1|Processing fees
    ENDTRNS
    """
  with_payouts([("old/a.csv", held), ("s.csv", settlement)], () => {
    expect run_command("s.csv {close_roof} --earlier old")
      == CommandResult { stdout: journal_of([entry]) }
  })
}

test "a closed fund still pays the refunds and fees of the gifts that it received" with scenarios {
  charges = "deposit,po_2,2027-03-02,-25,,,\nrefund,r1,,-10,g1,,\nfee,f2,,-15,g1,,"
  entry = """
    TRNS|GENERAL JOURNAL|03/02/2027|Checking||-25.00|po_2|Deposit po_2
    SPL|GENERAL JOURNAL|03/02/2027|Processing Fees|Roof|15.00|po_2|Processing fees
    SPL|GENERAL JOURNAL|03/02/2027|Donation Refunds|Roof|10.00|po_2|Refunds
    ENDTRNS
    """
  with_payouts([("a.csv", before_closing), ("b.csv", charges)], () => {
    expect run_command("b.csv {close_roof} -e a.csv")
      == CommandResult { stdout: journal_of([entry]) }
  })
}

test "--close spells a fund only if a gift that it moves is the first to name it" with scenarios {
  moved = "gift,g2,,5,,Roof,\ndeposit,po_2,2027-03-01,5,,,"
  older = "deposit,po_0,2027-01-04,5,,,\ngift,g0,,5,,Building,"
  with_payouts([("a.csv", before_closing), ("b.csv", moved), ("older.csv", older)], () => {
    close = "--close 2027-03-01:ROOF=building"
    expect run_command("a.csv older.csv {close} -e b.csv") == run_command("a.csv older.csv")
    expect run_command("b.csv {close} -e older.csv").stdout.contains("\tBuilding\t")
    expect run_command("b.csv {close}").stdout.contains("\tbuilding\t")
  })
}

test "a deposit counts once if its copy names the successor for the closed fund" with scenarios {
  lines = "deposit,po_2,2027-03-01,25.00,,,\ngift,g2,,25.00,,Roof,"
  with_payouts([("a.csv", lines), ("b.csv", lines.replace("Roof", "Building"))], () => {
    expect run_command("a.csv b.csv {close_roof}") == run_command("b.csv")
    expect run_command("a.csv b.csv --close 2027-03-02:Roof=Building")
      == refusal(1, "b.csv: deposit po_2 differs from the one in a.csv")
  })
}

test "a bad closing is refused before any payout file, and nothing is written" with scenarios {
  cases: [(Str, Str)] = [
    (
      "--funds funds.txt --close 2027-03-01:Roof=Bilding",
      "--close \"2027-03-01:Roof=Bilding\": \"Bilding\" isn't on the list of funds",
    ),
    (
      "{close_roof} --close 2027-06-01:Building=Roof",
      "--close: the closings of these funds form a circle: Roof, Building",
    ),
    (
      "--close 2027-03-01:General=Water",
      "--close \"2027-03-01:General=Water\": General is the general fund, which can't be closed",
    ),
  ]

  command = each("a.csv", "a.csv -o j.iif", "--held a.csv", "missing.csv")
  with_payouts([("a.csv", "deposit,po_2,2027-03-01,25.00,,,\ngift,g2,,25.00,,Roof,")], () => {
    write_file("funds.txt", "Building\nGeneral\nRoof\n")
    for (options, message) in cases {
      expect run_command("{command} {options}") == refusal(2, message)
      expect read_file("j.iif") is none
    }
  })
}

fn check_closed_books(plans: Plans, settlings: Settlings, closed: ModelClosings, list: FundList) {
  payouts = model.payouts_for(plans, settlings, closed)
  if payouts.is_empty() { return }
  write_modeled(payouts)

  files = paths_of(payouts.reversed())
  posted = post_files("{files} {closed.options()}")
  if closed.has_circle() {
    expect posted.exit_code == 2 and posted.stdout == ""
    return
  }

  books = model.read_journal(posted.stdout)
  expect books == payouts.map(payout => payout.debits)
  expect not is_any_fund_overdrawn(books) or not settlings.is_empty()

  write_file("funds.txt", list.written(none))
  expect post_files("{files} {closed.options()} --funds funds.txt")
    == CommandResult { ..posted, stdout: list.respell(posted.stdout) }
  expect run_command("--held -e in {closed.options()}") == run_command("--held -e in")

  for at, payout in payouts {
    alone = post_files("in/{payout.id}.csv {closed.options()}")
    expect only_entry(alone) == books[at]

    closed_funds = ["A", "B", "C"].filter(fund => closed.is_closed(fund, payout.day))
    if closed_funds.is_empty() { expect alone == post(payout.id) }
    for fund in closed_funds {
      expect not books[at].has(("gifts", fund)) and not books[at].has(("cover", fund))
    }
  }
}

test "with closings, the journals match the model, and the entries before them don't change" (
  plans: Plans,
  settlings: Settlings,
  closed: ModelClosings,
  list: FundList,
) with scenarios {
  with_payouts([], () => check_closed_books(plans, settlings, closed, list))
}

test "a divided gift's fees and refunds match the model, whenever its funds close" (
  gift: model.BusyGift,
  settlings: Settlings,
  closed: ModelClosings,
  list: FundList,
) with scenarios {
  plans = gift.plans_with_held_lines()
  with_payouts([], () => check_closed_books(plans, settlings, closed, list))
}
