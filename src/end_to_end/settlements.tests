// Settlements of held lines.
import server/scenarios { CommandResult, read_file, run_command, write_file }
import ../main { journal_of, post_again, refusal, with_payouts, write_payout }
import ../model { Plans, Settlings }
import ./fixtures { f7_is_held, full_refund, held_files, three_funds }
import ./model_runs { debited, only_entry, paths_of, post, post_files, write_modeled }

const both_settled =
  "settlement,s1,2027-02-10,-45.01,,,\nrefund,r1,,-30.00,g1,,\nfee,f7,,-15.01,g1,,"

const r1_settled = "settlement,s1,2027-02-10,-30.00,,,\nrefund,r1,,-30.00,g1,,"

const both_settled_entry = """
  TRNS|GENERAL JOURNAL|02/10/2027|Held for Review||-45.01|s1|Settlement s1
  SPL|GENERAL JOURNAL|02/10/2027|Processing Fees|School|6.00|s1|Processing fees
  SPL|GENERAL JOURNAL|02/10/2027|Donation Refunds|School|12.00|s1|Refunds
  SPL|GENERAL JOURNAL|02/10/2027|Processing Fees|Water|9.01|s1|Processing fees
  SPL|GENERAL JOURNAL|02/10/2027|Donation Refunds|Water|18.00|s1|Refunds
  ENDTRNS
  """

const r2_is_held =
  "deposit po_3: -103.00 held for review: refund r2 for gift g1 (more than is left of the gift)\n"

test "a settlement moves held lines from the review account to a gift's funds" with scenarios {
  with_payouts(held_files, () => {
    write_payout("old/c.csv", full_refund)
    write_payout("s.csv", both_settled)
    expect run_command("s.csv --earlier old") == CommandResult {
      stdout: journal_of([both_settled_entry]),
      stderr: post_again("deposit po_3", "refund r2 for gift g1", "s1"),
    }

    expect run_command("s.csv -e old --review-account Suspense").stdout
      == journal_of([both_settled_entry.replace("Held for Review", "Suspense")])
  })
}

test "a settled refund uses up its gift, and later refunds know it" with scenarios {
  entry = """
    TRNS|GENERAL JOURNAL|03/01/2027|Checking||-103.00|po_3|Deposit po_3
    SPL|GENERAL JOURNAL|03/01/2027|Held for Review||103.00|po_3|Held for review: refund r2 for gift g1 (more than is left of the gift)
    ENDTRNS
    """
  with_payouts(held_files, () => {
    write_payout("old/s.csv", both_settled)
    write_payout("c.csv", full_refund)
    expect run_command("c.csv --earlier old") == CommandResult {
      exit_code: 3,
      stdout: journal_of([entry]),
      stderr: "payout-journal: {r2_is_held}",
    }
  })
}

test "a settled line stays in its deposit's entry, but no longer needs review" with scenarios {
  with_payouts(held_files, () => {
    stdout = run_command("old/b.csv -e old").stdout
    write_payout("old/s.csv", r1_settled)
    expect run_command("old/b.csv -e old")
      == CommandResult { exit_code: 3, stdout, stderr: "payout-journal: {f7_is_held}" }
    write_payout("old/s.csv", both_settled)
    expect run_command("old/b.csv -e old") == CommandResult { stdout }
  })
}

test "--held leaves out the lines that are settled" with scenarios {
  with_payouts(held_files, () => {
    write_payout("old/s.csv", r1_settled)
    write_payout("old/c.csv", full_refund)
    expect run_command("--held --earlier old")
      == CommandResult { exit_code: 3, stdout: "{f7_is_held}{r2_is_held}total: -118.01\n" }
  })
}

test "a settlement may name funds, and follows its day's deposits" with scenarios {
  lines = """
    settlement,a1,2027-02-01,-45.01,,,
    refund,r1,,-30.00,,water=20.00;General=10.00,
    fee,f7,,-15.01,,WATER=50%;School=50%,
    """
  entries = """
    TRNS|GENERAL JOURNAL|02/01/2027|Checking||-45.01|po_2|Deposit po_2
    SPL|GENERAL JOURNAL|02/01/2027|Held for Review||30.00|po_2|Held for review: refund r1 for gift G1 (no known gift)
    SPL|GENERAL JOURNAL|02/01/2027|Held for Review||15.01|po_2|Held for review: fee f7 for gift G1 (no known gift)
    ENDTRNS
    TRNS|GENERAL JOURNAL|02/01/2027|Held for Review||-45.01|a1|Settlement a1
    SPL|GENERAL JOURNAL|02/01/2027|Donation Refunds|General|10.00|a1|Refunds
    SPL|GENERAL JOURNAL|02/01/2027|Processing Fees|School|7.50|a1|Processing fees
    SPL|GENERAL JOURNAL|02/01/2027|Processing Fees|Water|7.51|a1|Processing fees
    SPL|GENERAL JOURNAL|02/01/2027|Donation Refunds|Water|20.00|a1|Refunds
    ENDTRNS
    """
  with_payouts(held_files, () => {
    write_file("funds.txt", three_funds)
    write_payout("s.csv", lines)
    expect run_command("s.csv old/b.csv --funds funds.txt")
      == CommandResult { stdout: journal_of([entries]) }

    // With no list, the oldest file that names a fund spells it, even if that's the settlement.
    expect run_command("s.csv old/b.csv -e old").stdout == journal_of([entries])
    expect run_command("s.csv old/b.csv").stdout == journal_of([entries.replace("Water", "water")])

    write_payout("s.csv", lines.replace("WATER", "Watr"))
    expect run_command("old/b.csv -e s.csv --funds funds.txt")
      == refusal(1, "s.csv: line 4: f7: \"Watr\" isn't on the list of funds")
  })
}

test "a held refund may be split between what's left of its gift and a fund" with scenarios {
  lines = "settlement,s2,2027-03-05,-103.00,,,\nrefund,r2,,-73.00,g1,,\nrefund,r2,,-30.00,,General,"
  entry = """
    TRNS|GENERAL JOURNAL|03/05/2027|Held for Review||-103.00|s2|Settlement s2
    SPL|GENERAL JOURNAL|03/05/2027|Donation Refunds|General|30.00|s2|Refunds
    SPL|GENERAL JOURNAL|03/05/2027|Donation Refunds|School|29.20|s2|Refunds
    SPL|GENERAL JOURNAL|03/05/2027|Donation Refunds|Water|43.80|s2|Refunds
    ENDTRNS
    """
  with_payouts(held_files, () => {
    write_payout("old/s.csv", both_settled)
    write_payout("old/c.csv", full_refund)
    write_payout("old/t.csv", lines)
    expect run_command("old/t.csv --earlier old") == CommandResult { stdout: journal_of([entry]) }
    expect run_command("--held --earlier old") == CommandResult { stdout: "total: 0.00\n" }
  })
}

test "a settlement that doesn't fit what's held stops the run, even after --earlier"
    with scenarios {
  // Each has a settlement's date, its amount, its lines, and why it's refused.
  cases: [(Str, Str, Str, Str)] = [
    (
      "02-10",
      "-29.99",
      "refund,r1,,-29.99,g1,,",
      "refund r1 is held for -30.00, but is settled for -29.99",
    ),
    (
      "02-10",
      "-60",
      "refund,r1,,-30,g1,,\nrefund,r1,,-30,g1,,",
      "refund r1 is held for -30.00, but is settled for -60.00",
    ),
    (
      "02-10",
      "-45.01",
      "fee,f7,,-15,g1,,\nrefund,r1,,-30.01,g1,,",
      "fee f7 is held for -15.01, but is settled for -15.00",
    ),
    (
      "02-10",
      "-15.01",
      "fee,f7,,-16.01,g1,,\nfee,f7,,1,g1,,",
      "fee f7 is held for -15.01, so 1.00 has the wrong sign",
    ),
    ("02-10", "-30", "fee,r1,,-30,g1,,", "fee r1 isn't held: no deposit has it"),
    (
      "01-31",
      "-30",
      "refund,r1,,-30,g1,,",
      "refund r1 isn't held: deposit po_2 has it, but is dated after the settlement",
    ),
    ("02-28", "-30", "refund,r1,,-30,g2,,", "refund r1 for gift g2 can't be posted: no known gift"),
    ("02-28", "-15.01", "fee,f7,,-15.01,g2,,", "fee f7 for gift g2 can't be posted: no known gift"),
    (
      "03-01",
      "-30",
      "refund,r1,,-30,g1,,",
      "refund r1 for gift g1 can't be posted: more than is left of the gift",
    ),
    (
      "03-01",
      "-30",
      "refund,r1,,-15,g2,,\nrefund,r1,,-15,g2,,",
      "refund r1 for gift g2 can't be posted: more than is left of the gift",
    ),
  ]

  command = each("s.csv -e old", "old/a.csv -e old -e s.csv", "--held -e old s.csv")
  with_payouts(held_files, () => {
    write_payout("old/c.csv", full_refund)
    write_payout("old/d.csv", "deposit,po_4,2027-03-01,29.99,,,\ngift,g2,,29.99,,,")
    for (date, amount, lines, reason) in cases {
      write_payout("s.csv", "settlement,a1,2027-{date},{amount},,,\n{lines}")
      expect run_command("{command} -o j.iif") == refusal(1, "s.csv: {reason}")
      expect read_file("j.iif") is none
    }
  })
}

test "no line is settled twice" with scenarios {
  with_payouts(held_files, () => {
    write_payout("old/s.csv", r1_settled)
    write_payout("t.csv", "settlement,s2,2027-02-11,-30.00,,,\nrefund,r1,,-30.00,g1,,")
    expect run_command("t.csv --earlier old")
      == refusal(1, "t.csv: refund r1 is already settled by s1")
  })
}

test "a settlement's copies count once or conflict, and its id can't be a deposit's"
    with scenarios {
  with_payouts(held_files, () => {
    write_payout("s.csv", both_settled)
    write_payout("old/s.csv", both_settled)
    expect run_command("s.csv s.csv -e old")
      == CommandResult { stdout: journal_of([both_settled_entry]) }
    write_payout("old/s.csv", r1_settled)
    expect run_command("s.csv -e old")
      == refusal(1, "old/s.csv: settlement s1 differs from the one in s.csv")
    for date in ["2027-01-31", "2027-02-01"] {
      write_payout("s.csv", "settlement,po_2,{date},0,,,")
      expect run_command("s.csv -e old")
        == refusal(1, "s.csv: settlement po_2 has the id of the deposit in old/b.csv")
    }
  })
}

test "a payout that turns up late names the settlement that it puts out of date" with scenarios {
  with_payouts(held_files, () => {
    write_payout("old/s.csv", both_settled)
    write_payout("late.csv", "deposit,z,2027-02-10,-0.01,,,\nrefund,r0,,-0.01,g1,,")
    expect run_command("late.csv -e old -o j.iif")
      == CommandResult { stderr: post_again("settlement s1", "refund r1 for gift g1", "z") }
  })
}

const late_gift = "deposit,po_0,2027-01-02,50.00,,,\ngift,G1,,50.00,,Food,"

test "a settlement is refused once a late file has brought its line's gift" with scenarios {
  with_payouts(held_files, () => {
    write_payout("old/s.csv", r1_settled)
    write_payout("late.csv", late_gift)
    expect run_command("late.csv --earlier old") == refusal(
      1,
      "old/s.csv: refund r1 isn't held: deposit po_2 posts it to the funds. "
        + "If a late file has brought its gift, README.md says how to put the books right",
    )
  })
}

test "README.md's steps put the books right when a late file brings a settled line's gift"
    with scenarios {
  with_payouts(held_files, () => {
    write_payout("old/s.csv", r1_settled)
    write_payout("old/c.csv", full_refund)
    write_payout("old/t.csv", "settlement,s2,2027-03-05,-103,,,\nrefund,r2,,-103,,General,")
    write_payout("old/late.csv", late_gift)
    expect run_command("--held -e old").stderr.contains("old/s.csv: refund r1 isn't held")

    // Without the first settlement, g1 has enough left for r2, so the second has to go too.
    others = "old/late.csv old/a.csv old/b.csv old/c.csv"
    expect run_command("--held {others} old/t.csv").stderr
      .contains("old/t.csv: refund r2 isn't held")

    posted = run_command(others)
    expect posted.exit_code == 0 and posted.stderr == ""
    books = model.read_journal(posted.stdout)
    expect debited(books, "Held for Review", "") == 0
    for (fund, cents) in [("FOOD", 3000), ("SCHOOL", 4120), ("WATER", 6180)] {
      expect debited(books, "Donation Refunds", fund) == cents
    }
  })
}

fn check_settled_books(plans: Plans, settlings: Settlings) {
  payouts = model.payouts_for(plans, settlings)
  if payouts.is_empty() { return }
  write_modeled(payouts)

  books = model.read_journal(post_files(paths_of(payouts.reversed())).stdout)
  expect books == payouts.map(payout => payout.debits)

  for payout in payouts {
    posted = post(payout.id)
    expect only_entry(posted) == payout.debits
    expect posted.exit_code == if payout.waiting.is_empty() { 0 } else { 3 }
    expect posted.stderr.lines().filter(line => line.contains("held for review")).join("\n")
      == payout.waiting.map(held => "payout-journal: {held.words}").join("\n")
  }

  report = run_command("--held -e in")
  expect report == CommandResult {
    exit_code: if payouts.all(payout => payout.waiting.is_empty()) { 0 } else { 3 },
    stdout: model.report_for(payouts),
  }

  total = report.stdout.cut_text("total: ").1 else panic("expected a total")
  expect total.trim().replace(".", "").to_int() == -debited(books, "review", "")
}

test "with settlements, the journals and the report match the model and each other" (
  plans: Plans,
  settlings: Settlings,
) with scenarios {
  with_payouts([], () => check_settled_books(plans, settlings))
}

test "a divided gift's refunds and fees match the model, whether they're settled or not" (
  gift: model.BusyGift,
  settlings: Settlings,
) with scenarios {
  with_payouts([], () => check_settled_books(gift.plans_with_held_lines(), settlings))
}
