// --earlier: which files are read, and which of them get entries.
import server/scenarios { CommandResult, read_file, run_command, write_file }
import ../helpers { file_of }
import ../main { journal_of, refusal, with_payouts, write_payout }
import ../model { ModelPayout, Settlings }
import ./fixtures { february_entry, february_file, full_refund, gift_to, held_files, january_file }

test "a refund is traced to a gift in an earlier file, or a folder of them" with scenarios {
  with_payouts([january_file, february_file], () => {
    write_file("in/notes.txt", "not a payout")
    write_file("in/._jan.csv", "nor this")
    traced = CommandResult { stdout: journal_of([february_entry]) }
    expect run_command("in/feb.csv --earlier in/jan.csv") == traced
    expect run_command("in/feb.csv -e in") == traced
    expect run_command("in/feb.csv -e in --refund-account Back").stdout
      == traced.stdout.replace("Donation Refunds", "Back")
    expect run_command("in/feb.csv -e gone") == refusal(2, "gone: no such file or folder")
  })
}

test "a refund's odd cents follow on from those in the earlier files" with scenarios {
  files: [(Str, Str)] = [
    ("a.csv", "deposit,po_1,2027-01-04,3.30,,,\ngift,g1,,3.30,,A=1.00;B=1.00;C=1.00,0.30"),
    ("b.csv", "deposit,po_2,2027-01-05,-1.00,,,\nrefund,r1,,-1.00,g1,,"),
    ("c.csv", "deposit,po_3,2027-01-06,-1.00,,,\nrefund,r2,,-1.00,g1,,"),
    ("d.csv", "deposit,po_4,2027-01-07,-1.10,,,\nrefund,r3,,-1.10,g1,,"),
  ]
  entries = """
    TRNS|GENERAL JOURNAL|01/06/2027|Checking||-1.00|po_3|Deposit po_3
    SPL|GENERAL JOURNAL|01/06/2027|Donation Refunds|A|0.33|po_3|Refunds
    SPL|GENERAL JOURNAL|01/06/2027|Donation Refunds|B|0.34|po_3|Refunds
    SPL|GENERAL JOURNAL|01/06/2027|Donation Refunds|C|0.33|po_3|Refunds
    ENDTRNS
    TRNS|GENERAL JOURNAL|01/07/2027|Checking||-1.10|po_4|Deposit po_4
    SPL|GENERAL JOURNAL|01/07/2027|Donation Refunds|A|0.37|po_4|Refunds
    SPL|GENERAL JOURNAL|01/07/2027|Donation Refunds|B|0.36|po_4|Refunds
    SPL|GENERAL JOURNAL|01/07/2027|Donation Refunds|C|0.37|po_4|Refunds
    ENDTRNS
    """
  with_payouts(files, () => {
    expect run_command("d.csv c.csv --earlier a.csv b.csv")
      == CommandResult { stdout: journal_of([entries]) }
  })
}

const water_refund = "deposit,po_2,2027-02-01,-25.00,,,\nrefund,r1,,-25.00,g1,,"

test "no file after --earlier gets an entry, as when a shell expands old/*.csv" with scenarios {
  with_payouts([january_file, february_file], () => {
    write_payout("in/dec.csv", "deposit,d0,2026-12-08,5,,,\ngift,g0,,5,,,")
    expect run_command("in/feb.csv --earlier in/dec.csv in/jan.csv")
      == CommandResult { stdout: journal_of([february_entry]) }
  })
}

test "several files after --earlier, with none before it, are refused" with scenarios {
  files: [(Str, Str)] = [
    ("a.csv", gift_to("WATER")),
    ("b.csv", water_refund),
    ("c.csv", "deposit,po_3,2027-03-01,5.00,,,\ngift,g2,,5.00,,,"),
  ]
  with_payouts(files, () => {
    expect run_command("--earlier a.csv b.csv c.csv")
      == refusal(2, "name the payout files to post, before any --earlier (see --help)")
  })
}

// One of four payout files on a command line, and what's typed before it.
data Mention { lead: Lead, file: FileNumber }

type FileNumber = Int where 0 <= it <= 3
type Mentions = List<Mention> where it.size <= 5

table Lead     | text: Str {
  nothing      | ""
  other_option | "--bank-account Bank "
  long         | "--earlier "
  short        | "-e "
}

fn Mention.is_earlier(self) -> Bool { @lead is :long | :short }

test "just the files before --earlier get entries, or else a lone one after it" (mentions: Mentions)
    with scenarios {
  with_payouts([], () => {
    for n in 0..=3 { write_payout("{n}.csv", "deposit,d{n},2027-01-08,0,,,") }

    ran = run_command(mentions.map(each => "{each.lead.text}{each.file}.csv").join(" "))

    leading = mentions[..mentions.find_where(each => each.is_earlier()) else mentions.size]
    operands = mentions.filter(each => not each.is_earlier())
    wanted = if operands.size == 1 { operands[..] } else { leading }
    expect ran.exit_code == if wanted.is_empty() { 2 } else { 0 }
    for n in 0..=3 {
      expect ran.stdout.contains("Deposit d{n}") == wanted.any(each => each.file == n)
    }
  })
}

test "the files in an --earlier folder's subfolders are read too, but not hidden ones"
    with scenarios {
  files: [(Str, Str)] = [
    ("old/2026/a.csv", "deposit,po_1,2026-12-28,100.00,,,\ngift,g1,,100.00,,Water,"),
    ("old/2027/b.csv", "deposit,po_2,2027-01-04,-90.00,,,\nrefund,r1,,-90.00,g1,,"),
    ("old/2027/march/c.csv", "deposit,po_3,2027-03-05,-20.00,,,\nrefund,r2,,-20.00,g1,,"),
  ]
  with_payouts(files, () => {
    for name in ["2027/notes.txt", "2027/._b.csv", ".trash/d.csv", "2027/.trash/april/d.csv"] {
      write_file("old/{name}", "not a payout\n")
    }

    expect run_command("--held --earlier old") == CommandResult {
      exit_code: 3,
      stdout: "deposit po_3: -20.00 held for review: refund r2 for gift g1 "
        + "(more than is left of the gift)\ntotal: -20.00\n",
    }
  })
}

test "a message gives a file's path through the subfolders" with scenarios {
  with_payouts(held_files, () => {
    write_file("old/2027/march/c.csv", "")
    expect run_command("--held -e {each("old", "old/")}")
      == refusal(1, "old/2027/march/c.csv: there's no column named type")
  })
}

test "a subfolder that can't be read stops the run, unless it's hidden" with scenarios {
  with_payouts(held_files, () => {
    write_payout("old/2027/march/c.csv", full_refund)
    write_file("old/.trash/c.csv", "")
    scenarios.main_host().edit_disk(disk => disk.denied.push("old/.trash"))
    expect run_command("old/a.csv -e old").exit_code == 0
    scenarios.main_host().edit_disk(disk => disk.denied.push("old/2027/march"))
    expect run_command("old/a.csv -e old -o j.iif")
      == refusal(2, "old/2027/march: access is denied")
    expect read_file("j.iif") is none
  })
}

test "of two copies in a folder, the first by its own name spells a fund" with scenarios {
  files: [(Str, Str)] = [
    ("old/2026/b.csv", gift_to("water")),
    ("old/2027/a.csv", gift_to("WATER")),
    ("new.csv", water_refund),
  ]
  entry = """
    TRNS|GENERAL JOURNAL|02/01/2027|Checking||-25.00|po_2|Deposit po_2
    SPL|GENERAL JOURNAL|02/01/2027|Donation Refunds|WATER|25.00|po_2|Refunds
    ENDTRNS
    """
  with_payouts(files, () => {
    expect run_command("--earlier old new.csv") == CommandResult { stdout: journal_of([entry]) }
  })
}

table Shelf   | path: Str {
  top         | ""
  year        | "2026/"
  month       | "2027/march/"
  deep        | "2026/a/b/c/"
  like_a_file | "z.csv/"
}

// Where a payout's file is, and where a second download of it is, which spells its funds in lower
// case. That one has the same name, unless it has to share a folder with the first.
data Filing { original: Shelf, download: Shelf }

fn check_filings(payouts: [ModelPayout], filings: [(Filing, Filing)]) {
  for at, payout in payouts {
    text = file_of(payout.text())
    (first, second) = filings[at]
    shares_folder = first.original == first.download or second.original == second.download
    name = if shares_folder { "copy of {payout.id}" } else { payout.id }
    for (folder, filing) in [("one", first), ("two", second)] {
      write_file("{folder}/{filing.original.path}{payout.id}.csv", text)
      write_file("{folder}/{filing.download.path}{name}.csv", text.lower_ascii())
    }
  }

  write_payout(
    "new.csv",
    "deposit,new,2027-02-01,2.99,,,\ngift,new,,3,,A=1;B=1;C=1,\nrefund,new,,-0.01,g0,,",
  )
  expect run_command("new.csv -e one") == run_command("new.csv -e two")
  for folder in ["one", "two"] {
    expect run_command("--held -e {folder}").stdout == model.report_for(payouts)
  }
}

test "moving earlier files among subfolders changes no entry and no report" (
  tangle: model.Tangle,
  settlings: Settlings,
  filings: [(Filing, Filing); 9],
) with scenarios {
  payouts = model.payouts_for(tangle.plans(), settlings)
  with_payouts([], () => check_filings(payouts, filings))
}
