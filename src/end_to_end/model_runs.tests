// Helpers that run the program on the model's payouts, and read the books that it writes.
import server/scenarios { CommandResult, run_command }
import ../main { write_payout }
import ../model { Debits, ModelPayout }

// Writes each of the model's payouts into the folder `in`.
pub fn write_modeled(payouts: [ModelPayout]) {
  for payout in payouts { write_payout("in/{payout.id}.csv", payout.text()) }
}

pub fn paths_of(payouts: [ModelPayout]) -> Text {
  payouts.map(payout => "in/{payout.id}.csv").join(" ")
}

// Posts these files with the folder `in`, and with the accounts named as the model names them.
pub fn post_files(files: Str) -> CommandResult {
  run_command(
    "{files} --earlier in --bank-account bank --gift-account gifts "
      + "--cover-account cover --fee-account fees --refund-account refunds "
      + "--reserve-account reserve --review-account review"
  )
}

pub fn post(id: Str) -> CommandResult { post_files("in/{id}.csv") }

pub fn only_entry(posted: CommandResult) -> Debits {
  [entry] = model.read_journal(posted.stdout) else panic("expected one entry")
  entry
}

pub fn debited(books: [Debits], account: Str, fund: Str) -> Int {
  books.sum(entry => entry.get((account, fund)) else 0)
}

pub fn is_any_fund_overdrawn(books: [Debits]) -> Bool {
  ["A", "B", "C", "GENERAL"].any(
    fund => ["gifts", "cover", "refunds"].sum(account => debited(books, account, fund)) > 0
  )
}
