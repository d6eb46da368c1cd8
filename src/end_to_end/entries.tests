// The entries for a run's deposits, and the files that are refused.
import server/scenarios { CommandResult, read_file, run_command, write_file }
import ../main { journal_of, refusal, with_payouts, write_payout }
import ./fixtures {
  february_entry, february_file, january, january_entry, january_file, three_funds,
}

const untraced_february_entry = """
  TRNS|GENERAL JOURNAL|02/08/2027|Checking||-15.00|d2|Deposit d2
  SPL|GENERAL JOURNAL|02/08/2027|Processor Reserve||-10.00|d2|Processor's reserve: h2 released
  SPL|GENERAL JOURNAL|02/08/2027|Held for Review||25.00|d2|Held for review: refund r1 for gift g1 (no known gift)
  ENDTRNS
  """

test "a payout becomes a journal entry" with scenarios {
  with_payouts([january_file], () => {
    expect run_command("in/jan.csv") == CommandResult { stdout: journal_of([january_entry]) }
  })
}

test "a refund with no known gift is held, and the user is told" with scenarios {
  with_payouts([february_file], () => {
    expect run_command("in/feb.csv") == CommandResult {
      exit_code: 3,
      stdout: journal_of([untraced_february_entry]),
      stderr: "payout-journal: deposit d2: -25.00 held for review: refund r1 for gift g1 (no known gift)\n",
    }
  })
}

test "the accounts and the general fund can be renamed" with scenarios {
  with_payouts([january_file, february_file], () => {
    options = "--bank-account B --gift-account G --cover-account C --fee-account F "
      + "--reserve-account R --general-fund Any"
    renamed = january_entry
      .replace("Checking", "B")
      .replace("Donations", "G")
      .replace("Fees Covered by Donors", "C")
      .replace("Processing Fees", "F")
      .replace("Processor Reserve", "R")
      .replace("General", "Any")
    expect run_command("in/jan.csv {options}").stdout == journal_of([renamed])
    expect run_command("in/feb.csv --review-account Suspense").stdout
      == journal_of([untraced_february_entry.replace("Held for Review", "Suspense")])
    expect run_command("in/jan.csv --bank-account=").exit_code == 2
  })
}

test "several files get an entry each, by date" with scenarios {
  with_payouts([january_file, february_file], () => {
    expect run_command("in/feb.csv in/jan.csv in/feb.csv")
      == CommandResult { stdout: journal_of([january_entry, february_entry]) }
    expect run_command("").exit_code == 2
  })
}

test "a bad file gets a message and no entry" with scenarios {
  with_payouts([("short.csv", january.replace("139.71", "139.70"))], () => {
    expect run_command("short.csv")
      == refusal(1, "short.csv: the deposit is 139.70, but its lines add up to 139.71")
    write_file("latin.csv", [0xe9])
    expect run_command("latin.csv") == refusal(1, "latin.csv: the file isn't UTF-8")
    expect run_command("none.csv") == refusal(2, "none.csv: no such file or folder")
  })
}

test "a mistyped settlement is told that its type may be settlement" with scenarios {
  lines = "settlment,s1,2027-03-04,-20.00,,,\nrefund,r1,,-20.00,,General,"
  with_payouts([("s.csv", lines)], () => {
    expect run_command("s.csv") == refusal(
      1,
      "s.csv: line 2: the type must be deposit, settlement, gift, fee, refund or reserve",
    )
  })
}

test "a fund that's typed one column early is refused, even in an earlier file" with scenarios {
  command = "{each("a.csv", "in/jan.csv -e a.csv", "--held a.csv")} {each("", "--funds funds.txt")}"
  with_payouts([january_file], () => {
    write_file("funds.txt", three_funds)
    write_payout("a.csv", "deposit,po_1,2027-01-04,100.00,,,\ngift,g7,,100.00,Water,,")
    expect run_command("{command} -o j.iif") == refusal(
      1,
      "a.csv: line 3: a gift's \"gift\" cell must be blank or its own id, but has \"Water\"",
    )
    expect read_file("j.iif") is none
  })
}

test "files that conflict get no entries" with scenarios {
  with_payouts([january_file, february_file], () => {
    write_payout("changed.csv", january.replace("Water", "Wells"))
    expect run_command("in/jan.csv changed.csv")
      == refusal(1, "changed.csv: deposit d1 differs from the one in in/jan.csv")
    write_payout("in/AGAIN.CSV", january.replace("d1", "d3"))
    expect run_command("in/feb.csv -e in/")
      == refusal(1, "in/AGAIN.CSV: gift g1 is already in in/jan.csv")
  })
}
