// The command line, the files and the exit codes. No other module reaches outside the program.
import cli
import io
import system
import ./designations { Funds }
import ./gift_register { GiftRegister }
import ./iif
import ./journal { Entry }
import ./names { Name }
import ./payout_file
import ./payouts { Payout }
import ./posting

// Writes a balanced journal entry, in IIF, for each payout file from a donation processor.
data Options {
  file: cli.File,
  general_fund: Name = "General",                  // the fund for gifts that name none
  bank_account: Name = "Checking",                 // where the deposit arrives
  gift_account: Name = "Donations",                // income from gifts
  cover_account: Name = "Fees Covered by Donors",  // income that donors add for fees
  fee_account: Name = "Processing Fees",           // the expense of fees
  refund_account: Name = "Donation Refunds",       // gifts that are given back
  reserve_account: Name = "Processor Reserve",     // money that the processor holds back
  review_account: Name = "Held for Review",        // what can't be traced to a gift
}

Options is cli.Cli { file as "FILE" }

fn Options.chart(self) -> iif.Chart {
  iif.Chart {
    bank: @bank_account,
    gifts: @gift_account,
    cover: @cover_account,
    fees: @fee_account,
    refunds: @refund_account,
    reserve: @reserve_account,
    review: @review_account,
  }
}

table Exit     | code: u8 {
  done         | 0
  bad_input    | 1
  file_error   | 2
  needs_review | 3
}

data Failure { exit: Exit, message: Text }

fn read_payout(path: Path, name: Str, edit funds: Funds) -> Payout {
  bytes = io.read(path) catch e {
    fail Failure { exit: :file_error, message: "{name}: {e.reason}" }
  }

  text = bytes.utf8()
    else fail Failure { exit: :bad_input, message: "{name}: the file isn't UTF-8" }
  payout_file.parse(text, edit funds) catch e {
    fail Failure { exit: :bad_input, message: "{name}: {e}" }
  }
}

fn warn(message: Str) { Log.line("payout-journal: {system.unquoted_line(message)}") }

fn run(options: Options) -> Exit {
  var funds = Funds(options.general_fund), register = GiftRegister()
  payout = read_payout(options.file.path(), options.file.text(), edit funds)
  register.add_gifts(payout)
  entries = [Entry(payout.deposit, posting.allocate(payout, edit register, options.general_fund))]

  io.with_stdout(add => add(iif.render(entries, options.chart()))) catch e {
    fail Failure { exit: :file_error, message: "can't write the journal: {e.reason}" }
  }

  report_held(entries)
}

fn report_held(entries: [Entry]) -> Exit {
  for entry in entries {
    for held in entry.held {
      warn("deposit {entry.deposit.id}: {held.line.amount()} held for review: {held.description()}")
    }
  }

  if entries.all(entry => entry.held.is_empty()) { :done } else { :needs_review }
}

fn main() -> u8 {
  options = cli.read<Options>("payout-journal") catch e { return cli.report(e) }
  exit = run(options) catch failure {
    warn(failure.message)
    failure.exit
  }

  exit.code
}
