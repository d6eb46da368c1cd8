// The report that --held writes. settlements.tests has what a settlement does to it.
import server/scenarios { CommandResult, run_command, write_file }
import ../main { refusal, with_payouts, write_payout }
import ./fixtures { f7_is_held, gift_to, held_files, r1_is_held }

test "--held lists the held lines of every file, and gives no warnings" with scenarios {
  files = each("-e old", "old/a.csv -e old", "old/b.csv", "-e old/a.csv old/a.csv old/b.csv")
  with_payouts(held_files, () => {
    expect run_command("--held {files}")
      == CommandResult { exit_code: 3, stdout: "{r1_is_held}{f7_is_held}total: -45.01\n" }
  })
}

test "--held exits with 0 just if it lists no line" with scenarios {
  with_payouts(held_files, () => {
    write_file("empty/notes.txt", "")
    expect run_command("--held old/a.csv") == CommandResult { stdout: "total: 0.00\n" }
    expect run_command("--held -e empty") == CommandResult { stdout: "total: 0.00\n" }
    expect run_command("--held") == refusal(2, "name the payout files to report on (see --help)")
    write_payout("zero.csv", "deposit,d,2027-01-01,0,,,\nfee,f,,0,x,,")
    expect run_command("--held zero.csv") == CommandResult {
      exit_code: 3,
      stdout: "deposit d: 0.00 held for review: fee f for gift x (no known gift)\ntotal: 0.00\n",
    }
  })
}

test "files that conflict get no report" with scenarios {
  with_payouts([("a.csv", gift_to("WATER")), ("b.csv", gift_to("Food"))], () => {
    expect run_command("--held a.csv b.csv")
      == refusal(1, "b.csv: deposit po_1 differs from the one in a.csv")
  })
}

test "the report's total may be larger than any one file's" with scenarios {
  most = "-92233720368547758.07"
  with_payouts([], () => {
    for n in 1..=2 {
      write_payout("big/{n}.csv", "deposit,d{n},2027-01-01,{most},,,\nrefund,r{n},,{most},,,")
    }

    expect run_command("--held -e big").stdout.lines()[2] == "total: -184467440737095516.14"
  })
}
