// These tests run the real main on a simulated machine.
import server/scenarios { CommandResult, read_file, run_command, write_file }
import ./helpers { file_of }
import ./model { FundList, ModelClosings, Plans, Settlings }
import ./end_to_end/fixtures {
  f7_is_held, february_entry, february_file, full_refund, held_files, january, january_entry,
  january_file, r1_is_held, three_funds,
}
import ./end_to_end/model_runs {
  debited, is_any_fund_overdrawn, only_entry, paths_of, post, post_files, write_modeled,
}

// Plays the scene on a machine that has the program, and these payout files by name.
pub fn with_payouts(files: [(Str, Str)], scene: fn()) {
  scenarios.run(main, autostart: false, () => {
    for (name, lines) in files { write_payout(name, lines) }
    scene()
  })
}

// Writes a payout file that has these lines below its headings.
pub fn write_payout(name: Str, lines: Str) { write_file(name, file_of(lines)) }

// The entries are written with | for a tab.
pub fn journal_of(entries: [Str]) -> Text {
  columns = "TRNSTYPE|DATE|ACCNT|CLASS|AMOUNT|DOCNUM|MEMO"
  "!TRNS|{columns}\n!SPL|{columns}\n!ENDTRNS\n{entries.join("\n")}\n".replace("|", "\t")
}

pub fn refusal(exit_code: u8, message: Str) -> CommandResult {
  CommandResult { exit_code, stderr: "payout-journal: {message}\n" }
}

// The warning that the entry of `header`, such as "deposit mar", may be out of date.
pub fn post_again(header: Str, line: Str, posted: Str) -> Text {
  id = header.cut(' ').1 else panic("expected a type and an id")
  "payout-journal: {header}: {line} depends on {posted}. "
    + "If it was posted without {posted}'s file, post {id} again and replace its entry\n"
}

const untraced_february_entry = """
  TRNS|GENERAL JOURNAL|02/08/2027|Checking||-15.00|d2|Deposit d2
  SPL|GENERAL JOURNAL|02/08/2027|Processor Reserve||-10.00|d2|Processor's reserve: h2 released
  SPL|GENERAL JOURNAL|02/08/2027|Held for Review||25.00|d2|Held for review: refund r1 for gift g1 (no known gift)
  ENDTRNS
  """

test "a payout becomes a journal entry" with scenarios {
  with_payouts([january_file], () => {
    expect run_command("in/jan.csv") == CommandResult { stdout: journal_of([january_entry]) }
  })
}

test "a refund with no known gift is held, and the user is told" with scenarios {
  with_payouts([february_file], () => {
    expect run_command("in/feb.csv") == CommandResult {
      exit_code: 3,
      stdout: journal_of([untraced_february_entry]),
      stderr: "payout-journal: deposit d2: -25.00 held for review: refund r1 for gift g1 (no known gift)\n",
    }
  })
}

test "the accounts and the general fund can be renamed" with scenarios {
  with_payouts([january_file, february_file], () => {
    options = "--bank-account B --gift-account G --cover-account C --fee-account F "
      + "--reserve-account R --general-fund Any"
    renamed = january_entry
      .replace("Checking", "B")
      .replace("Donations", "G")
      .replace("Fees Covered by Donors", "C")
      .replace("Processing Fees", "F")
      .replace("Processor Reserve", "R")
      .replace("General", "Any")
    expect run_command("in/jan.csv {options}").stdout == journal_of([renamed])
    expect run_command("in/feb.csv --review-account Suspense").stdout
      == journal_of([untraced_february_entry.replace("Held for Review", "Suspense")])
    expect run_command("in/jan.csv --bank-account=").exit_code == 2
  })
}

test "a bad file gets a message and no entry" with scenarios {
  with_payouts([("short.csv", january.replace("139.71", "139.70"))], () => {
    expect run_command("short.csv")
      == refusal(1, "short.csv: the deposit is 139.70, but its lines add up to 139.71")
    write_file("latin.csv", [0xe9])
    expect run_command("latin.csv") == refusal(1, "latin.csv: the file isn't UTF-8")
    expect run_command("none.csv") == refusal(2, "none.csv: no such file or folder")
  })
}

test "a mistyped settlement is told that its type may be settlement" with scenarios {
  lines = "settlment,s1,2027-03-04,-20.00,,,\nrefund,r1,,-20.00,,General,"
  with_payouts([("s.csv", lines)], () => {
    expect run_command("s.csv") == refusal(
      1,
      "s.csv: line 2: the type must be deposit, settlement, gift, fee, refund or reserve",
    )
  })
}

test "several files get an entry each, by date" with scenarios {
  with_payouts([january_file, february_file], () => {
    expect run_command("in/feb.csv in/jan.csv in/feb.csv")
      == CommandResult { stdout: journal_of([january_entry, february_entry]) }
    expect run_command("").exit_code == 2
  })
}

test "files that conflict get no entries" with scenarios {
  with_payouts([january_file, february_file], () => {
    write_payout("changed.csv", january.replace("Water", "Wells"))
    expect run_command("in/jan.csv changed.csv")
      == refusal(1, "changed.csv: deposit d1 differs from the one in in/jan.csv")
    write_payout("in/AGAIN.CSV", january.replace("d1", "d3"))
    expect run_command("in/feb.csv -e in/")
      == refusal(1, "in/AGAIN.CSV: gift g1 is already in in/jan.csv")
  })
}

test "a fund that's typed one column early is refused, even in an earlier file" with scenarios {
  command = "{each("a.csv", "in/jan.csv -e a.csv", "--held a.csv")} {each("", "--funds funds.txt")}"
  with_payouts([january_file], () => {
    write_file("funds.txt", three_funds)
    write_payout("a.csv", "deposit,po_1,2027-01-04,100.00,,,\ngift,g7,,100.00,Water,,")
    expect run_command("{command} -o j.iif") == refusal(
      1,
      "a.csv: line 3: a gift's \"gift\" cell must be blank or its own id, but has \"Water\"",
    )
    expect read_file("j.iif") is none
  })
}

test "--held lists the held lines of every file, and gives no warnings" with scenarios {
  files = each("-e old", "old/a.csv -e old", "old/b.csv", "-e old/a.csv old/a.csv old/b.csv")
  with_payouts(held_files, () => {
    expect run_command("--held {files}")
      == CommandResult { exit_code: 3, stdout: "{r1_is_held}{f7_is_held}total: -45.01\n" }
  })
}

test "--held exits with 0 just if it lists no line" with scenarios {
  with_payouts(held_files, () => {
    write_file("empty/notes.txt", "")
    expect run_command("--held old/a.csv") == CommandResult { stdout: "total: 0.00\n" }
    expect run_command("--held -e empty") == CommandResult { stdout: "total: 0.00\n" }
    expect run_command("--held") == refusal(2, "name the payout files to report on (see --help)")
    write_payout("zero.csv", "deposit,d,2027-01-01,0,,,\nfee,f,,0,x,,")
    expect run_command("--held zero.csv") == CommandResult {
      exit_code: 3,
      stdout: "deposit d: 0.00 held for review: fee f for gift x (no known gift)\ntotal: 0.00\n",
    }
  })
}

test "the report's total may be larger than any one file's" with scenarios {
  most = "-92233720368547758.07"
  with_payouts([], () => {
    for n in 1..=2 {
      write_payout("big/{n}.csv", "deposit,d{n},2027-01-01,{most},,,\nrefund,r{n},,{most},,,")
    }

    expect run_command("--held -e big").stdout.lines()[2] == "total: -184467440737095516.14"
  })
}

const both_settled =
  "settlement,s1,2027-02-10,-45.01,,,\nrefund,r1,,-30.00,g1,,\nfee,f7,,-15.01,g1,,"

const r1_settled = "settlement,s1,2027-02-10,-30.00,,,\nrefund,r1,,-30.00,g1,,"

const both_settled_entry = """
  TRNS|GENERAL JOURNAL|02/10/2027|Held for Review||-45.01|s1|Settlement s1
  SPL|GENERAL JOURNAL|02/10/2027|Processing Fees|School|6.00|s1|Processing fees
  SPL|GENERAL JOURNAL|02/10/2027|Donation Refunds|School|12.00|s1|Refunds
  SPL|GENERAL JOURNAL|02/10/2027|Processing Fees|Water|9.01|s1|Processing fees
  SPL|GENERAL JOURNAL|02/10/2027|Donation Refunds|Water|18.00|s1|Refunds
  ENDTRNS
  """

const r2_is_held =
  "deposit po_3: -103.00 held for review: refund r2 for gift g1 (more than is left of the gift)\n"

test "a settlement moves held lines from the review account to a gift's funds" with scenarios {
  with_payouts(held_files, () => {
    write_payout("old/c.csv", full_refund)
    write_payout("s.csv", both_settled)
    expect run_command("s.csv --earlier old") == CommandResult {
      stdout: journal_of([both_settled_entry]),
      stderr: post_again("deposit po_3", "refund r2 for gift g1", "s1"),
    }

    expect run_command("s.csv -e old --review-account Suspense").stdout
      == journal_of([both_settled_entry.replace("Held for Review", "Suspense")])
  })
}

test "a settled refund uses up its gift, and later refunds know it" with scenarios {
  entry = """
    TRNS|GENERAL JOURNAL|03/01/2027|Checking||-103.00|po_3|Deposit po_3
    SPL|GENERAL JOURNAL|03/01/2027|Held for Review||103.00|po_3|Held for review: refund r2 for gift g1 (more than is left of the gift)
    ENDTRNS
    """
  with_payouts(held_files, () => {
    write_payout("old/s.csv", both_settled)
    write_payout("c.csv", full_refund)
    expect run_command("c.csv --earlier old") == CommandResult {
      exit_code: 3,
      stdout: journal_of([entry]),
      stderr: "payout-journal: {r2_is_held}",
    }
  })
}

test "a settled line stays in its deposit's entry, but no longer needs review" with scenarios {
  with_payouts(held_files, () => {
    stdout = run_command("old/b.csv -e old").stdout
    write_payout("old/s.csv", r1_settled)
    expect run_command("old/b.csv -e old")
      == CommandResult { exit_code: 3, stdout, stderr: "payout-journal: {f7_is_held}" }
    write_payout("old/s.csv", both_settled)
    expect run_command("old/b.csv -e old") == CommandResult { stdout }
  })
}

test "--held leaves out the lines that are settled" with scenarios {
  with_payouts(held_files, () => {
    write_payout("old/s.csv", r1_settled)
    write_payout("old/c.csv", full_refund)
    expect run_command("--held --earlier old")
      == CommandResult { exit_code: 3, stdout: "{f7_is_held}{r2_is_held}total: -118.01\n" }
  })
}

test "a settlement that doesn't fit what's held stops the run, even after --earlier"
    with scenarios {
  // Each has a settlement's date, its amount, its lines, and why it's refused.
  cases: [(Str, Str, Str, Str)] = [
    (
      "02-10",
      "-29.99",
      "refund,r1,,-29.99,g1,,",
      "refund r1 is held for -30.00, but is settled for -29.99",
    ),
    (
      "02-10",
      "-60",
      "refund,r1,,-30,g1,,\nrefund,r1,,-30,g1,,",
      "refund r1 is held for -30.00, but is settled for -60.00",
    ),
    (
      "02-10",
      "-45.01",
      "fee,f7,,-15,g1,,\nrefund,r1,,-30.01,g1,,",
      "fee f7 is held for -15.01, but is settled for -15.00",
    ),
    (
      "02-10",
      "-15.01",
      "fee,f7,,-16.01,g1,,\nfee,f7,,1,g1,,",
      "fee f7 is held for -15.01, so 1.00 has the wrong sign",
    ),
    ("02-10", "-30", "fee,r1,,-30,g1,,", "fee r1 isn't held: no deposit has it"),
    (
      "01-31",
      "-30",
      "refund,r1,,-30,g1,,",
      "refund r1 isn't held: deposit po_2 has it, but is dated after the settlement",
    ),
    ("02-28", "-30", "refund,r1,,-30,g2,,", "refund r1 for gift g2 can't be posted: no known gift"),
    ("02-28", "-15.01", "fee,f7,,-15.01,g2,,", "fee f7 for gift g2 can't be posted: no known gift"),
    (
      "03-01",
      "-30",
      "refund,r1,,-30,g1,,",
      "refund r1 for gift g1 can't be posted: more than is left of the gift",
    ),
    (
      "03-01",
      "-30",
      "refund,r1,,-15,g2,,\nrefund,r1,,-15,g2,,",
      "refund r1 for gift g2 can't be posted: more than is left of the gift",
    ),
  ]

  command = each("s.csv -e old", "old/a.csv -e old -e s.csv", "--held -e old s.csv")
  with_payouts(held_files, () => {
    write_payout("old/c.csv", full_refund)
    write_payout("old/d.csv", "deposit,po_4,2027-03-01,29.99,,,\ngift,g2,,29.99,,,")
    for (date, amount, lines, reason) in cases {
      write_payout("s.csv", "settlement,a1,2027-{date},{amount},,,\n{lines}")
      expect run_command("{command} -o j.iif") == refusal(1, "s.csv: {reason}")
      expect read_file("j.iif") is none
    }
  })
}

test "no line is settled twice" with scenarios {
  with_payouts(held_files, () => {
    write_payout("old/s.csv", r1_settled)
    write_payout("t.csv", "settlement,s2,2027-02-11,-30.00,,,\nrefund,r1,,-30.00,g1,,")
    expect run_command("t.csv --earlier old")
      == refusal(1, "t.csv: refund r1 is already settled by s1")
  })
}

const late_gift = "deposit,po_0,2027-01-02,50.00,,,\ngift,G1,,50.00,,Food,"

test "a settlement is refused once a late file has brought its line's gift" with scenarios {
  with_payouts(held_files, () => {
    write_payout("old/s.csv", r1_settled)
    write_payout("late.csv", late_gift)
    expect run_command("late.csv --earlier old") == refusal(
      1,
      "old/s.csv: refund r1 isn't held: deposit po_2 posts it to the funds. "
        + "If a late file has brought its gift, README.md says how to put the books right",
    )
  })
}

test "a settlement's copies count once or conflict, and its id can't be a deposit's"
    with scenarios {
  with_payouts(held_files, () => {
    write_payout("s.csv", both_settled)
    write_payout("old/s.csv", both_settled)
    expect run_command("s.csv s.csv -e old")
      == CommandResult { stdout: journal_of([both_settled_entry]) }
    write_payout("old/s.csv", r1_settled)
    expect run_command("s.csv -e old")
      == refusal(1, "old/s.csv: settlement s1 differs from the one in s.csv")
    for date in ["2027-01-31", "2027-02-01"] {
      write_payout("s.csv", "settlement,po_2,{date},0,,,")
      expect run_command("s.csv -e old")
        == refusal(1, "s.csv: settlement po_2 has the id of the deposit in old/b.csv")
    }
  })
}

test "a payout that turns up late names the settlement that it puts out of date" with scenarios {
  with_payouts(held_files, () => {
    write_payout("old/s.csv", both_settled)
    write_payout("late.csv", "deposit,z,2027-02-10,-0.01,,,\nrefund,r0,,-0.01,g1,,")
    expect run_command("late.csv -e old -o j.iif")
      == CommandResult { stderr: post_again("settlement s1", "refund r1 for gift g1", "z") }
  })
}

test "a settlement may name funds, and follows its day's deposits" with scenarios {
  lines = """
    settlement,a1,2027-02-01,-45.01,,,
    refund,r1,,-30.00,,water=20.00;General=10.00,
    fee,f7,,-15.01,,WATER=50%;School=50%,
    """
  entries = """
    TRNS|GENERAL JOURNAL|02/01/2027|Checking||-45.01|po_2|Deposit po_2
    SPL|GENERAL JOURNAL|02/01/2027|Held for Review||30.00|po_2|Held for review: refund r1 for gift G1 (no known gift)
    SPL|GENERAL JOURNAL|02/01/2027|Held for Review||15.01|po_2|Held for review: fee f7 for gift G1 (no known gift)
    ENDTRNS
    TRNS|GENERAL JOURNAL|02/01/2027|Held for Review||-45.01|a1|Settlement a1
    SPL|GENERAL JOURNAL|02/01/2027|Donation Refunds|General|10.00|a1|Refunds
    SPL|GENERAL JOURNAL|02/01/2027|Processing Fees|School|7.50|a1|Processing fees
    SPL|GENERAL JOURNAL|02/01/2027|Processing Fees|Water|7.51|a1|Processing fees
    SPL|GENERAL JOURNAL|02/01/2027|Donation Refunds|Water|20.00|a1|Refunds
    ENDTRNS
    """
  with_payouts(held_files, () => {
    write_file("funds.txt", three_funds)
    write_payout("s.csv", lines)
    expect run_command("s.csv old/b.csv --funds funds.txt")
      == CommandResult { stdout: journal_of([entries]) }

    // With no list, the oldest file that names a fund spells it, even if that's the settlement.
    expect run_command("s.csv old/b.csv -e old").stdout == journal_of([entries])
    expect run_command("s.csv old/b.csv").stdout == journal_of([entries.replace("Water", "water")])

    write_payout("s.csv", lines.replace("WATER", "Watr"))
    expect run_command("old/b.csv -e s.csv --funds funds.txt")
      == refusal(1, "s.csv: line 4: f7: \"Watr\" isn't on the list of funds")
  })
}

test "a held refund may be split between what's left of its gift and a fund" with scenarios {
  lines = "settlement,s2,2027-03-05,-103.00,,,\nrefund,r2,,-73.00,g1,,\nrefund,r2,,-30.00,,General,"
  entry = """
    TRNS|GENERAL JOURNAL|03/05/2027|Held for Review||-103.00|s2|Settlement s2
    SPL|GENERAL JOURNAL|03/05/2027|Donation Refunds|General|30.00|s2|Refunds
    SPL|GENERAL JOURNAL|03/05/2027|Donation Refunds|School|29.20|s2|Refunds
    SPL|GENERAL JOURNAL|03/05/2027|Donation Refunds|Water|43.80|s2|Refunds
    ENDTRNS
    """
  with_payouts(held_files, () => {
    write_payout("old/s.csv", both_settled)
    write_payout("old/c.csv", full_refund)
    write_payout("old/t.csv", lines)
    expect run_command("old/t.csv --earlier old") == CommandResult { stdout: journal_of([entry]) }
    expect run_command("--held --earlier old") == CommandResult { stdout: "total: 0.00\n" }
  })
}

fn check_settled_books(plans: Plans, settlings: Settlings) {
  payouts = model.payouts_for(plans, settlings)
  if payouts.is_empty() { return }
  write_modeled(payouts)

  books = model.read_journal(post_files(paths_of(payouts.reversed())).stdout)
  expect books == payouts.map(payout => payout.debits)

  for payout in payouts {
    posted = post(payout.id)
    expect only_entry(posted) == payout.debits
    expect posted.exit_code == if payout.waiting.is_empty() { 0 } else { 3 }
    expect posted.stderr.lines().filter(line => line.contains("held for review")).join("\n")
      == payout.waiting.map(held => "payout-journal: {held.words}").join("\n")
  }

  report = run_command("--held -e in")
  expect report == CommandResult {
    exit_code: if payouts.all(payout => payout.waiting.is_empty()) { 0 } else { 3 },
    stdout: model.report_for(payouts),
  }

  total = report.stdout.cut_text("total: ").1 else panic("expected a total")
  expect total.trim().replace(".", "").to_int() == -debited(books, "review", "")
}

test "with settlements, the journals and the report match the model and each other" (
  plans: Plans,
  settlings: Settlings,
) with scenarios {
  with_payouts([], () => check_settled_books(plans, settlings))
}

test "a divided gift's refunds and fees match the model, whether they're settled or not" (
  gift: model.BusyGift,
  settlings: Settlings,
) with scenarios {
  with_payouts([], () => check_settled_books(gift.plans_with_held_lines(), settlings))
}

test "README.md's steps put the books right when a late file brings a settled line's gift"
    with scenarios {
  with_payouts(held_files, () => {
    write_payout("old/s.csv", r1_settled)
    write_payout("old/c.csv", full_refund)
    write_payout("old/t.csv", "settlement,s2,2027-03-05,-103,,,\nrefund,r2,,-103,,General,")
    write_payout("old/late.csv", late_gift)
    expect run_command("--held -e old").stderr.contains("old/s.csv: refund r1 isn't held")

    // Without the first settlement, g1 has enough left for r2, so the second has to go too.
    others = "old/late.csv old/a.csv old/b.csv old/c.csv"
    expect run_command("--held {others} old/t.csv").stderr
      .contains("old/t.csv: refund r2 isn't held")

    posted = run_command(others)
    expect posted.exit_code == 0 and posted.stderr == ""
    books = model.read_journal(posted.stdout)
    expect debited(books, "Held for Review", "") == 0
    for (fund, cents) in [("FOOD", 3000), ("SCHOOL", 4120), ("WATER", 6180)] {
      expect debited(books, "Donation Refunds", fund) == cents
    }
  })
}

const close_roof = "--close 2027-03-01:Roof=Building"

const before_closing =
  "deposit,po_1,2027-02-28,49.71,,,\ngift,g1,,51.50,,Roof,1.50\nfee,f1,,-1.79,g1,,"

const before_closing_entry = """
  TRNS|GENERAL JOURNAL|02/28/2027|Checking||49.71|po_1|Deposit po_1
  SPL|GENERAL JOURNAL|02/28/2027|Donations|Roof|-50.00|po_1|Gifts
  SPL|GENERAL JOURNAL|02/28/2027|Fees Covered by Donors|Roof|-1.50|po_1|Added by donors to cover fees
  SPL|GENERAL JOURNAL|02/28/2027|Processing Fees|Roof|1.79|po_1|Processing fees
  ENDTRNS
  """

test "from a fund's closing day on, its successor gets its gifts, covers and fees" with scenarios {
  on_the_day = """
    deposit,po_2,2027-03-01,69.71,,,
    gift,g2,,51.50,,roof,1.50
    fee,f2,,-1.79,g2,,
    gift,g3,,20.00,,Water,
    """
  entry = """
    TRNS|GENERAL JOURNAL|03/01/2027|Checking||69.71|po_2|Deposit po_2
    SPL|GENERAL JOURNAL|03/01/2027|Donations|Building|-50.00|po_2|Gifts
    SPL|GENERAL JOURNAL|03/01/2027|Fees Covered by Donors|Building|-1.50|po_2|Added by donors to cover fees
    SPL|GENERAL JOURNAL|03/01/2027|Processing Fees|Building|1.79|po_2|Processing fees
    SPL|GENERAL JOURNAL|03/01/2027|Donations|Water|-20.00|po_2|Gifts
    ENDTRNS
    """
  with_payouts([("a.csv", before_closing), ("b.csv", on_the_day)], () => {
    expect run_command("a.csv b.csv {close_roof}")
      == CommandResult { stdout: journal_of([before_closing_entry, entry]) }
  })
}

test "a gift that names both funds gives the successor both parts, before rounding" with scenarios {
  lines = """
    deposit,po_2,2027-03-02,9.01,,,
    gift,g1,,10.01,,Roof=30.00%;Water=40.00%;Building=30.00%,
    fee,f1,,-1.00,,,
    """
  entry = """
    TRNS|GENERAL JOURNAL|03/02/2027|Checking||9.01|po_2|Deposit po_2
    SPL|GENERAL JOURNAL|03/02/2027|Donations|Building|-6.01|po_2|Gifts
    SPL|GENERAL JOURNAL|03/02/2027|Processing Fees|Building|0.60|po_2|Processing fees
    SPL|GENERAL JOURNAL|03/02/2027|Donations|Water|-4.00|po_2|Gifts
    SPL|GENERAL JOURNAL|03/02/2027|Processing Fees|Water|0.40|po_2|Processing fees
    ENDTRNS
    """
  with_payouts([("a.csv", lines)], () => {
    expect run_command("a.csv {close_roof}") == CommandResult { stdout: journal_of([entry]) }
  })
}

test "a closing covers --earlier files, and a list spells its successor" with scenarios {
  gift = "deposit,po_2,2027-03-02,100.00,,,\ngift,g1,,100.00,,Roof=60.00;Water=40.00,"
  refund = "deposit,po_3,2027-04-01,-25.00,,,\nrefund,r1,,-25.00,g1,,"
  entry = """
    TRNS|GENERAL JOURNAL|04/01/2027|Checking||-25.00|po_3|Deposit po_3
    SPL|GENERAL JOURNAL|04/01/2027|Donation Refunds|Building|15.00|po_3|Refunds
    SPL|GENERAL JOURNAL|04/01/2027|Donation Refunds|Water|10.00|po_3|Refunds
    ENDTRNS
    """
  with_payouts([("old/a.csv", gift), ("b.csv", refund)], () => {
    write_file("funds.txt", "Building\nGeneral\nRoof\nWater\n")
    expect run_command("b.csv --funds funds.txt --close 2027-03-01:ROOF=building --earlier old")
      == CommandResult { stdout: journal_of([entry]) }
  })
}

test "a successor that has closed too passes its gifts on" with scenarios {
  may = "deposit,po_2,2027-05-31,25.00,,,\ngift,g1,,25.00,,Roof,"
  june = """
    deposit,po_3,2027-06-01,40.00,,,
    gift,g2,,25.00,,Roof,
    gift,g3,,10.00,,Building,
    gift,g4,,5.00,,,
    """
  entries = """
    TRNS|GENERAL JOURNAL|05/31/2027|Checking||25.00|po_2|Deposit po_2
    SPL|GENERAL JOURNAL|05/31/2027|Donations|Building|-25.00|po_2|Gifts
    ENDTRNS
    TRNS|GENERAL JOURNAL|06/01/2027|Checking||40.00|po_3|Deposit po_3
    SPL|GENERAL JOURNAL|06/01/2027|Donations|General|-40.00|po_3|Gifts
    ENDTRNS
    """
  with_payouts([("a.csv", may), ("b.csv", june)], () => {
    expect run_command("a.csv b.csv --close 2027-06-01:Building=General {close_roof}")
      == CommandResult { stdout: journal_of([entries]) }
  })
}

test "a settlement's funds are posted as written, even one that has closed" with scenarios {
  held = "deposit,po_2,2027-03-02,-15.00,,,\nfee,f7,,-15.00,g0,,"
  settlement = "settlement,s1,2027-03-10,-15.00,,,\nfee,f7,,-15.00,,Roof,"
  entry = """
    TRNS|GENERAL JOURNAL|03/10/2027|Held for Review||-15.00|s1|Settlement s1
    SPL|GENERAL JOURNAL|03/10/2027|Processing Fees|Roof|15.00|s1|Processing fees
    ENDTRNS
    """
  with_payouts([("old/a.csv", held), ("s.csv", settlement)], () => {
    expect run_command("s.csv {close_roof} --earlier old")
      == CommandResult { stdout: journal_of([entry]) }
  })
}

test "a closed fund still pays the refunds and fees of the gifts that it received" with scenarios {
  charges = "deposit,po_2,2027-03-02,-25,,,\nrefund,r1,,-10,g1,,\nfee,f2,,-15,g1,,"
  entry = """
    TRNS|GENERAL JOURNAL|03/02/2027|Checking||-25.00|po_2|Deposit po_2
    SPL|GENERAL JOURNAL|03/02/2027|Processing Fees|Roof|15.00|po_2|Processing fees
    SPL|GENERAL JOURNAL|03/02/2027|Donation Refunds|Roof|10.00|po_2|Refunds
    ENDTRNS
    """
  with_payouts([("a.csv", before_closing), ("b.csv", charges)], () => {
    expect run_command("b.csv {close_roof} -e a.csv")
      == CommandResult { stdout: journal_of([entry]) }
  })
}

test "--close spells a fund only if a gift that it moves is the first to name it" with scenarios {
  moved = "gift,g2,,5,,Roof,\ndeposit,po_2,2027-03-01,5,,,"
  older = "deposit,po_0,2027-01-04,5,,,\ngift,g0,,5,,Building,"
  with_payouts([("a.csv", before_closing), ("b.csv", moved), ("older.csv", older)], () => {
    close = "--close 2027-03-01:ROOF=building"
    expect run_command("a.csv older.csv {close} -e b.csv") == run_command("a.csv older.csv")
    expect run_command("b.csv {close} -e older.csv").stdout.contains("\tBuilding\t")
    expect run_command("b.csv {close}").stdout.contains("\tbuilding\t")
  })
}

test "a deposit counts once if its copy names the successor for the closed fund" with scenarios {
  lines = "deposit,po_2,2027-03-01,25.00,,,\ngift,g2,,25.00,,Roof,"
  with_payouts([("a.csv", lines), ("b.csv", lines.replace("Roof", "Building"))], () => {
    expect run_command("a.csv b.csv {close_roof}") == run_command("b.csv")
    expect run_command("a.csv b.csv --close 2027-03-02:Roof=Building")
      == refusal(1, "b.csv: deposit po_2 differs from the one in a.csv")
  })
}

test "a bad closing is refused before any payout file, and nothing is written" with scenarios {
  cases: [(Str, Str)] = [
    (
      "--funds funds.txt --close 2027-03-01:Roof=Bilding",
      "--close \"2027-03-01:Roof=Bilding\": \"Bilding\" isn't on the list of funds",
    ),
    (
      "{close_roof} --close 2027-06-01:Building=Roof",
      "--close: the closings of these funds form a circle: Roof, Building",
    ),
    (
      "--close 2027-03-01:General=Water",
      "--close \"2027-03-01:General=Water\": General is the general fund, which can't be closed",
    ),
  ]

  command = each("a.csv", "a.csv -o j.iif", "--held a.csv", "missing.csv")
  with_payouts([("a.csv", "deposit,po_2,2027-03-01,25.00,,,\ngift,g2,,25.00,,Roof,")], () => {
    write_file("funds.txt", "Building\nGeneral\nRoof\n")
    for (options, message) in cases {
      expect run_command("{command} {options}") == refusal(2, message)
      expect read_file("j.iif") is none
    }
  })
}

fn check_closed_books(plans: Plans, settlings: Settlings, closed: ModelClosings, list: FundList) {
  payouts = model.payouts_for(plans, settlings, closed)
  if payouts.is_empty() { return }
  write_modeled(payouts)

  files = paths_of(payouts.reversed())
  posted = post_files("{files} {closed.options()}")
  if closed.has_circle() {
    expect posted.exit_code == 2 and posted.stdout == ""
    return
  }

  books = model.read_journal(posted.stdout)
  expect books == payouts.map(payout => payout.debits)
  expect not is_any_fund_overdrawn(books) or not settlings.is_empty()

  write_file("funds.txt", list.written(none))
  expect post_files("{files} {closed.options()} --funds funds.txt")
    == CommandResult { ..posted, stdout: list.respell(posted.stdout) }
  expect run_command("--held -e in {closed.options()}") == run_command("--held -e in")

  for at, payout in payouts {
    alone = post_files("in/{payout.id}.csv {closed.options()}")
    expect only_entry(alone) == books[at]

    closed_funds = ["A", "B", "C"].filter(fund => closed.is_closed(fund, payout.day))
    if closed_funds.is_empty() { expect alone == post(payout.id) }
    for fund in closed_funds {
      expect not books[at].has(("gifts", fund)) and not books[at].has(("cover", fund))
    }
  }
}

test "with closings, the journals match the model, and the entries before them don't change" (
  plans: Plans,
  settlings: Settlings,
  closed: ModelClosings,
  list: FundList,
) with scenarios {
  with_payouts([], () => check_closed_books(plans, settlings, closed, list))
}

test "a divided gift's fees and refunds match the model, whenever its funds close" (
  gift: model.BusyGift,
  settlings: Settlings,
  closed: ModelClosings,
  list: FundList,
) with scenarios {
  plans = gift.plans_with_held_lines()
  with_payouts([], () => check_closed_books(plans, settlings, closed, list))
}
