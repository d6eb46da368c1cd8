// The entries for a run's deposits, and the files that are refused.
import server/scenarios { CommandResult, read_file, run_command, write_file }
import ../main { journal_of, refusal, with_payouts, write_payout }
import ./fixtures {
  february_entry, february_file, january, january_entry, january_file, three_funds,
}

const untraced_february_entry = """
  TRNS|GENERAL JOURNAL|02/08/2027|Checking||-15.00|d2|Deposit d2
  SPL|GENERAL JOURNAL|02/08/2027|Processor Reserve||-10.00|d2|Processor's reserve: h2 released
  SPL|GENERAL JOURNAL|02/08/2027|Held for Review||25.00|d2|Held for review: refund r1 for gift g1 (no known gift)
  ENDTRNS
  """

test "a payout becomes a journal entry" with scenarios {
  with_payouts([january_file], () => {
    expect run_command("in/jan.csv") == CommandResult { stdout: journal_of([january_entry]) }
  })
}

test "a refund with no known gift is held, and the user is told" with scenarios {
  with_payouts([february_file], () => {
    expect run_command("in/feb.csv") == CommandResult {
      exit_code: 3,
      stdout: journal_of([untraced_february_entry]),
      stderr: "payout-journal: deposit d2: -25.00 held for review: refund r1 for gift g1 (no known gift)\n",
    }
  })
}

test "the accounts and the general fund can be renamed" with scenarios {
  with_payouts([january_file, february_file], () => {
    options = "--bank-account B --gift-account G --cover-account C --fee-account F "
      + "--reserve-account R --general-fund Any"
    renamed = january_entry
      .replace("Checking", "B")
      .replace("Donations", "G")
      .replace("Fees Covered by Donors", "C")
      .replace("Processing Fees", "F")
      .replace("Processor Reserve", "R")
      .replace("General", "Any")
    expect run_command("in/jan.csv {options}").stdout == journal_of([renamed])
    expect run_command("in/feb.csv --review-account Suspense").stdout
      == journal_of([untraced_february_entry.replace("Held for Review", "Suspense")])
    expect run_command("in/jan.csv --bank-account=").exit_code == 2
  })
}

test "each kind of line goes to its own account, whatever that's called" with scenarios {
  lines = """
    deposit,po_1,2027-01-04,126.71,,,
    gift,g1,,103.00,,Water=60.00%;School=40.00%,3.00
    fee,f1,,-3.29,g1,,
    gift,g2,,50.00,,,
    refund,r1,,-10.00,g2,,
    refund,r2,,-7.00,,,
    reserve,h1,,-10.00,,,
    reserve,h0,,4.00,,,
    """
  options = "--general-fund Any --bank-account Bank --gift-account Income --cover-account Extra "
    + "--fee-account Costs --refund-account Returns --reserve-account Kept --review-account Suspense"
  entry = """
    TRNS|GENERAL JOURNAL|01/04/2027|Bank||126.71|po_1|Deposit po_1
    SPL|GENERAL JOURNAL|01/04/2027|Income|Any|-50.00|po_1|Gifts
    SPL|GENERAL JOURNAL|01/04/2027|Returns|Any|10.00|po_1|Refunds
    SPL|GENERAL JOURNAL|01/04/2027|Income|School|-40.00|po_1|Gifts
    SPL|GENERAL JOURNAL|01/04/2027|Extra|School|-1.20|po_1|Added by donors to cover fees
    SPL|GENERAL JOURNAL|01/04/2027|Costs|School|1.32|po_1|Processing fees
    SPL|GENERAL JOURNAL|01/04/2027|Income|Water|-60.00|po_1|Gifts
    SPL|GENERAL JOURNAL|01/04/2027|Extra|Water|-1.80|po_1|Added by donors to cover fees
    SPL|GENERAL JOURNAL|01/04/2027|Costs|Water|1.97|po_1|Processing fees
    SPL|GENERAL JOURNAL|01/04/2027|Kept||10.00|po_1|Processor's reserve: h1 held back
    SPL|GENERAL JOURNAL|01/04/2027|Kept||-4.00|po_1|Processor's reserve: h0 released
    SPL|GENERAL JOURNAL|01/04/2027|Suspense||7.00|po_1|Held for review: refund r2 (no known gift)
    ENDTRNS
    """
  with_payouts([("a.csv", lines)], () => {
    expect run_command("a.csv {options}") == CommandResult {
      exit_code: 3,
      stdout: journal_of([entry]),
      stderr: "payout-journal: deposit po_1: -7.00 held for review: refund r2 (no known gift)\n",
    }
  })
}

test "a spreadsheet's file is posted, with its deposit last and its id made safe" with scenarios {
  rows: [Str] = [
    "\u{feff}Donor, Amount,Type,ID,Date,Gift,Cover,Funds",
    ",-0.01,Fee,f1,,,,",
    `"Lee, Ann", 20 ,GIFT,g1,yesterday,,,"Food, shelter"`,
    ",,,,,,,",
    "Bo,15,gift,g2,,,5,School",
    ",-1.5,fee,f2,,,,",
    ",0.51,fee,f3,,,,",
    ",34.00,Deposit,=po,2027-01-05,,,",
  ]
  entry = """
    TRNS|GENERAL JOURNAL|01/05/2027|Checking||34.00|'=po|Deposit =po
    SPL|GENERAL JOURNAL|01/05/2027|Donations|Food, shelter|-20.00|'=po|Gifts
    SPL|GENERAL JOURNAL|01/05/2027|Processing Fees|Food, shelter|0.67|'=po|Processing fees
    SPL|GENERAL JOURNAL|01/05/2027|Donations|School|-10.00|'=po|Gifts
    SPL|GENERAL JOURNAL|01/05/2027|Fees Covered by Donors|School|-5.00|'=po|Added by donors to cover fees
    SPL|GENERAL JOURNAL|01/05/2027|Processing Fees|School|0.33|'=po|Processing fees
    ENDTRNS
    """
  with_payouts([], () => {
    write_file("a.csv", rows.join("\r\n"))
    expect run_command("a.csv") == CommandResult { stdout: journal_of([entry]) }
  })
}

test "several files get an entry each, by date" with scenarios {
  with_payouts([january_file, february_file], () => {
    expect run_command("in/feb.csv in/jan.csv in/feb.csv")
      == CommandResult { stdout: journal_of([january_entry, february_entry]) }
    expect run_command("").exit_code == 2
  })
}

test "a bad file gets a message and no entry" with scenarios {
  with_payouts([("short.csv", january.replace("139.71", "139.70"))], () => {
    expect run_command("short.csv")
      == refusal(1, "short.csv: the deposit is 139.70, but its lines add up to 139.71")
    write_file("latin.csv", [0xe9])
    expect run_command("latin.csv") == refusal(1, "latin.csv: the file isn't UTF-8")
    expect run_command("none.csv") == refusal(2, "none.csv: no such file or folder")
  })
}

test "a deposit that's a cent short of its gift and fee is refused" with scenarios {
  lines = "deposit,po_1,2027-01-04,96.70,,,\ngift,g1,,100.00,,Water,\nfee,f1,,-3.29,g1,,"
  with_payouts([("a.csv", lines)], () => {
    expect run_command("a.csv")
      == refusal(1, "a.csv: the deposit is 96.70, but its lines add up to 96.71")
  })
}

test "a settlement in a deposit's file is refused, with its id" with scenarios {
  lines = "deposit,po_1,2027-01-04,5.00,,,\ngift,g1,,5.00,,,\nsettlement,s1,2027-01-05,0.00,,,"
  with_payouts([("a.csv", lines)], () => {
    expect run_command("a.csv")
      == refusal(1, "a.csv: line 4: s1: a settlement needs a file of its own")
  })
}

test "a mistyped settlement is told that its type may be settlement" with scenarios {
  lines = "settlment,s1,2027-03-04,-20.00,,,\nrefund,r1,,-20.00,,General,"
  with_payouts([("s.csv", lines)], () => {
    expect run_command("s.csv") == refusal(
      1,
      "s.csv: line 2: the type must be deposit, settlement, gift, fee, refund or reserve",
    )
  })
}

test "a fund that's typed one column early is refused, even in an earlier file" with scenarios {
  command = "{each("a.csv", "in/jan.csv -e a.csv", "--held a.csv")} {each("", "--funds funds.txt")}"
  with_payouts([january_file], () => {
    write_file("funds.txt", three_funds)
    write_payout("a.csv", "deposit,po_1,2027-01-04,100.00,,,\ngift,g7,,100.00,Water,,")
    expect run_command("{command} -o j.iif") == refusal(
      1,
      "a.csv: line 3: a gift's \"gift\" cell must be blank or its own id, but has \"Water\"",
    )
    expect read_file("j.iif") is none
  })
}

test "files that conflict get no entries" with scenarios {
  with_payouts([january_file, february_file], () => {
    write_payout("changed.csv", january.replace("Water", "Wells"))
    expect run_command("in/jan.csv changed.csv")
      == refusal(1, "changed.csv: deposit d1 differs from the one in in/jan.csv")
    write_payout("in/AGAIN.CSV", january.replace("d1", "d3"))
    expect run_command("in/feb.csv -e in/")
      == refusal(1, "in/AGAIN.CSV: gift g1 is already in in/jan.csv")
  })
}
