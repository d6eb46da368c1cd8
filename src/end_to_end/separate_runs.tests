// How the journals of separate runs fit together, and the warnings to post again after a late file.
import server/scenarios { CommandResult, run_command }
import ../main { journal_of, post_again, with_payouts, write_payout }
import ../model { Debits, ModelPayout, Plans, Settlings }
import ./fixtures { february_file, january_file }
import ./model_runs {
  debited, is_any_fund_overdrawn, only_entry, paths_of, post, post_files, write_modeled,
}

// A day's files arrive together. With a backlog, they're all there before the first run.
test "a series of runs, one for each payout, posts each line once and overdraws no fund" (
  plans: Plans,
  is_backlog: Bool,
  is_downloaded_twice: Bool,
) with scenarios {
  payouts = model.payouts_for(plans)
  with_payouts([], () => {
    var books = List<Debits>()
    for at, payout in payouts {
      for arrived in payouts.filter(each => is_backlog or each.day <= payout.day) {
        write_modeled([arrived])
        if is_downloaded_twice { write_payout("in/copy of {arrived.id}.csv", arrived.text()) }
      }

      posted = post(payout.id)
      expect posted.exit_code == if payout.waiting.is_empty() { 0 } else { 3 }
      expect posted.stderr.count("held for review") == payout.waiting.size
      books.append(model.read_journal(posted.stdout))
      expect books == payouts[..=at].map(each => each.debits)

      // Within a day, a refund's entry may come before its gift's.
      if payouts.get(at + 1)?.day != payout.day { expect not is_any_fund_overdrawn(books) }
    }
  })
}

test "a payout that turns up late names the entry that it puts out of date" with scenarios {
  with_payouts([january_file, february_file], () => {
    write_payout("in/late.csv", "deposit,d0,2027-02-08,-100,,,\nrefund,r0,,-100,g1,,")
    expect run_command("in/late.csv -e in -o j.iif")
      == CommandResult { stderr: post_again("deposit d2", "refund r1 for gift g1", "d0") }

    expect run_command("in/feb.csv -e in").exit_code == 3
  })
}

test "a gift that turns up late names the entry that held its refund or fee" with scenarios {
  // On the gift's own day, d0 comes before the gift's deposit.
  (kind, date) = (each("refund", "fee"), each("2027-01-08", "2027-01-09"))
  with_payouts([january_file], () => {
    write_payout("first.csv", "deposit,d0,{date},-5,,,\n{kind},x,,-5,g1,,")
    expect run_command("first.csv").exit_code == 3
    expect run_command("in/jan.csv -e first.csv").stderr.contains("post d0 again")
  })
}

test "a line that depends on two posted files gets a warning for each" with scenarios {
  files: [(Str, Str)] = [
    ("all/jan.csv", "deposit,jan,2027-01-04,100.00,,,\ngift,g1,,100.00,,Water,"),
    ("all/feb1.csv", "deposit,feb1,2027-02-10,-50.00,,,\nrefund,r1,,-50.00,g1,,"),
    ("all/feb2.csv", "deposit,feb2,2027-02-20,-30.00,,,\nrefund,r2,,-30.00,g1,,"),
    ("all/mar.csv", "deposit,mar,2027-03-05,-60.00,,,\nrefund,r3,,-60.00,g1,,"),
  ]
  entries = """
    TRNS|GENERAL JOURNAL|02/10/2027|Checking||-50.00|feb1|Deposit feb1
    SPL|GENERAL JOURNAL|02/10/2027|Donation Refunds|Water|50.00|feb1|Refunds
    ENDTRNS
    TRNS|GENERAL JOURNAL|02/20/2027|Checking||-30.00|feb2|Deposit feb2
    SPL|GENERAL JOURNAL|02/20/2027|Donation Refunds|Water|30.00|feb2|Refunds
    ENDTRNS
    """
  with_payouts(files, () => {
    expect run_command("all/feb1.csv all/feb2.csv --earlier all") == CommandResult {
      stdout: journal_of([entries]),
      stderr: post_again("deposit mar", "refund r3 for gift g1", "feb1")
        + post_again("deposit mar", "refund r3 for gift g1", "feb2"),
    }
  })
}

test "two lines that depend on different posted files get a warning each" with scenarios {
  files: [(Str, Str)] = [
    ("all/feb1.csv", "deposit,feb1,2027-02-10,50.00,,,\ngift,g1,,50.00,,Water,"),
    ("all/feb2.csv", "deposit,feb2,2027-02-20,30.00,,,\ngift,g2,,30.00,,Food,"),
    ("all/mar.csv", "deposit,mar,2027-03-05,-51.00,,,\nfee,f2,,-1.00,g2,,\nrefund,r3,,-50.00,g1,,"),
  ]
  entries = """
    TRNS|GENERAL JOURNAL|02/10/2027|Checking||50.00|feb1|Deposit feb1
    SPL|GENERAL JOURNAL|02/10/2027|Donations|Water|-50.00|feb1|Gifts
    ENDTRNS
    TRNS|GENERAL JOURNAL|02/20/2027|Checking||30.00|feb2|Deposit feb2
    SPL|GENERAL JOURNAL|02/20/2027|Donations|Food|-30.00|feb2|Gifts
    ENDTRNS
    """
  with_payouts(files, () => {
    expect run_command("all/feb1.csv all/feb2.csv --earlier all") == CommandResult {
      stdout: journal_of([entries]),
      stderr: post_again("deposit mar", "refund r3 for gift g1", "feb1")
        + post_again("deposit mar", "fee f2 for gift g2", "feb2"),
    }
  })
}

fn warnings_to_post_again(ran: CommandResult) -> List<Text> {
  ran.stderr.lines().filter(line => line.contains(" depends on ")).map(line => "{line}\n")
}

fn check_warnings(payouts: [ModelPayout], is_posted: [Bool]) {
  write_modeled(payouts)
  var posted = List<ModelPayout>(), expected = List<Text>()
  for at, payout in payouts {
    if is_posted[at] {
      posted.push(payout)
      continue
    }

    for other_at, other in payouts {
      if is_posted[other_at] and payout.first_depending_on(other, other_at < at) is some(line) {
        expected.push(post_again(payout.name(), line, other.id))
      }
    }
  }

  if posted.is_empty() { return }
  together = warnings_to_post_again(post_files(paths_of(posted.reversed())))
  expect together == expected

  alone = posted
    .flat_map(payout => warnings_to_post_again(post(payout.id)))
    .filter(warning => not posted.any(payout => warning.contains("post {payout.id} again")))
  expect together.sorted() == alone.sorted()
}

test "files that are posted together give the warnings that each would alone, in posting order" (
  tangle: model.Tangle,
  settlings: Settlings,
  is_posted: [Bool; 9],
) with scenarios {
  payouts = model.payouts_for(tangle.plans(), settlings)
  with_payouts([], () => check_warnings(payouts, is_posted))
}

// Posts a payout, and then each one that the run says to post again.
fn keep_books(edit books: Map<Text, Debits>, deposit_id: Str) {
  posted = post(deposit_id)
  for id in books.keys() {
    if posted.stderr.contains("post {id} again") { books[id] = only_entry(post(id)) }
  }

  books[deposit_id] = only_entry(posted)
}

// A refund of the gift below, in a deposit of its own. The files turn up in order of `arrival`.
data Piece { cents: PieceCents, day: Day, arrival: u8 }

type PieceCents = Int where 1 <= it <= 12
type Day = Int where 1 <= it <= 3
type Pieces = List<Piece> where it.size <= 6

const gift_cents: List<(Text, Int)> = [("A", 11), ("B", 7), ("C", 3)]

fn check_refunds_run_by_run(pieces: [Piece]) {
  var books = Map<Text, Debits>(), asked = 0
  write_payout("in/g.csv", "deposit,g,2027-01-01,0.21,,,\ngift,g1,,0.21,,A=0.11;B=0.07;C=0.03,")
  keep_books(edit books, "g")
  for at in List.filled_by(pieces.size, i => i).sorted_by(i => pieces[i].arrival) {
    amount = "-0.{pieces[at].cents.zero_pad(2)}"
    write_payout(
      "in/d{at}.csv",
      "deposit,d{at},2027-01-0{pieces[at].day},{amount},,,\nrefund,r{at},,{amount},g1,,",
    )
    keep_books(edit books, "d{at}")
    asked += pieces[at].cents

    entries = books.values()
    refunded = gift_cents.sum(((fund, _)) => debited(entries, "refunds", fund))
    expect not is_any_fund_overdrawn(entries)
    expect refunded + debited(entries, "review", "") == asked
    expect refunded == asked or asked > 21
    for (fund, cents) in gift_cents {
      expect (debited(entries, "refunds", fund) * 21 - refunded * cents).abs() < 21
    }
  }
}

test "refunds that are posted run by run stay in proportion, however their files arrive" (
  pieces: Pieces,
) with scenarios {
  with_payouts([], () => check_refunds_run_by_run(pieces))
}

test "a refund that turns up between two of the same day overdraws no fund" with scenarios {
  pieces = [
    Piece { cents: 9, day: 1, arrival: 0 },
    Piece { cents: 3, day: 1, arrival: 2 },
    Piece { cents: 9, day: 1, arrival: 1 },
  ]

  with_payouts([], () => check_refunds_run_by_run(pieces))
}

fn check_books_in_any_order(plans: Plans, arrivals: [u8; 5]) {
  payouts = model.payouts_for(plans)
  var books = Map<Text, Debits>()
  for at in List.filled_by(payouts.size, i => i).sorted_by(i => arrivals[i]) {
    write_modeled([payouts[at]])
    keep_books(edit books, payouts[at].id)
  }

  for payout in payouts { expect books[payout.id] == payout.debits }
}

test "however the files arrive, posting again what each run names ends with the right books" (
  plans: Plans,
  arrivals: [u8; 5],
) with scenarios {
  with_payouts([], () => check_books_in_any_order(plans, arrivals))
}

test "a divided gift ends with the right books, even if its fees and refunds arrive first" (
  gift: model.BusyGift,
  arrivals: [u8; 5],
) with scenarios {
  with_payouts([], () => check_books_in_any_order(gift.plans(), arrivals))
}

// A file arrives before one of three runs. If `is_posted_again`, each later run posts it too.
data Arrival { run: RunNumber, is_posted_again: Bool }

type RunNumber = Int where 0 <= it <= 2

// This bookkeeper replaces an entry only if a warning names a file that it was posted without.
fn check_books_in_batches(payouts: [ModelPayout], arrivals: [Arrival]) {
  var books = Map<Text, Debits>()
  for run in 0..=2 {
    var arrived = List<Text>(), batch = List<ModelPayout>()
    for at, payout in payouts {
      if arrivals[at].run == run {
        write_modeled([payout])
        arrived.push(payout.id)
        batch.push(payout)
      } else if arrivals[at].run < run and arrivals[at].is_posted_again {
        batch.push(payout)
      }
    }

    if batch.is_empty() { continue }
    posted = post_files(paths_of(batch))
    for id in books.keys() {
      if arrived.any(late => posted.stderr.contains("without {late}'s file, post {id} again")) {
        books[id] = only_entry(post(id))
      }
    }

    for at, entry in model.read_journal(posted.stdout) { books[batch[at].id] = entry }
  }

  for payout in payouts { expect books[payout.id] == payout.debits }
}

test "however the files are grouped into runs, doing just what each warning says ends right" (
  tangle: model.Tangle,
  arrivals: [Arrival; 5],
) with scenarios {
  payouts = model.payouts_for(tangle.plans())
  with_payouts([], () => check_books_in_batches(payouts, arrivals))
}
