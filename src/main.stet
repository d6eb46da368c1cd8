// The command line, and the steps of a run.
import cli
import system
import ./closings { Closings }
import ./dependents
import ./designations { Funds }
import ./failure { Exit, Failure }
import ./fund_list
import ./history { Books, History }
import ./iif
import ./inputs { Argument, Input, NamedFile }
import ./names { Name, fund_key }
import ./output { Output }
import ./payout_file
import ./payouts { Source }
import ./review { HeldLine }
import ./rules

// Writes a balanced journal entry, in IIF, for each payout file from a donation processor.
data Options {
  payouts: List<Argument>,
  out: cli.File?,  // write the journal here, and not to standard output
  held: Bool,  // list the held lines that are still waiting, in place of the journal
  funds: cli.File?,  // a list of the funds that exist, one on each line
  close: List<Text>,  // from DATE on, gifts to FUND go to SUCCESSOR
  general_fund: Name = "General",  // the fund for gifts that name none
  bank_account: Name = "Checking",  // where the deposit arrives
  gift_account: Name = "Donations",  // income from gifts
  cover_account: Name = "Fees Covered by Donors",  // income that donors add for fees
  fee_account: Name = "Processing Fees",  // the expense of fees
  refund_account: Name = "Donation Refunds",  // gifts that are given back
  reserve_account: Name = "Processor Reserve",  // money that the processor holds back
  review_account: Name = "Held for Review",  // what can't be traced to a gift
}

Options is cli.Cli {
  out as "-o --out FILE", funds as "--funds FILE", close as "--close DATE:FUND=SUCCESSOR"
}

fn Options.chart(self) -> iif.Chart {
  iif.Chart {
    bank: @bank_account,
    gifts: @gift_account,
    cover: @cover_account,
    fees: @fee_account,
    refunds: @refund_account,
    reserve: @reserve_account,
    review: @review_account,
  }
}

fn main() -> u8 {
  options = cli.read<Options>("payout-journal") catch e { return cli.report(e) }
  exit = run(options) catch failure {
    warn(failure.message)
    failure.exit
  }

  exit.code
}

fn run(options: Options) -> Exit {
  // The output is made from the books that were proved, and only if no file was refused.
  claim before iif.render(rendered, _) {
    last History.books returned made and made.entries == rendered
  }

  claim before review.report(listed) { last History.books returned made and made.waiting == listed }
  claim before Output.write(_, text, _, _) {
    if options.held {
      last review.report returned made and made == text
    } else {
      last iif.render returned made and made == text
    }
  }

  claim before Output.write(_, _, _, _) {
    payout_file.parse never failed and History.new never failed and History.books never failed
  }

  // Gifts and fees go to the same general fund, which is the one that the user named. Only a list
  // may respell it.
  claim before History.books(_, fund) {
    every read_sources(_, funds, _) returned _ { funds.general == fund }
  }

  claim before History.books(_, fund) {
    fund_key(fund) == fund_key(options.general_fund)
      and (options.funds is not none or fund == options.general_fund)
  }

  // With a list, every fund in the journal is on it, spelled exactly as it is there.
  claim before iif.render(entries, _) {
    options.funds is none or any fund_list.parse(list, _) returned _ {
      every fund: Text {
        if entries.any(entry => entry.has_fund(fund)) { fund_list.is_listed(list, fund) }
      }
    }
  }

  // No gift or cover is credited to a fund on or after its closing day.
  claim before iif.render(entries, _) {
    last closings.parse(values, _) returned made
      and values == options.close
      and every entry in entries {
        every fund: Text {
          not (made.is_closed(fund, entry.header.date) and entry.has_gifts_for(fund))
        }
      }
  }

  // A run succeeds only if it wrote its output, and its exit code never hides a held line.
  claim if succeeds { Output.write returned _ }
  claim if succeeds {
    last History.books returned made and result == exit_for(made.waiting, options.held)
  }

  refuse_second_list(Env.args())
  out = Output(options.out)

  list = options.funds.map(file => NamedFile(file))
  funds = read_funds(list, options.general_fund)
  closed = read_closings(options.close, funds)
  found = inputs.find(options.payouts, wants_entries: not options.held)
  history = put_in_order(read_sources(found, funds, closed))

  // Putting the payouts in order adds no fund.
  prove every source in history.sources { payout_file.are_allowed(source.payout.lines, funds) }
  prove every source in history.sources { payout_file.respects(source.payout, closed) }
  prove payout_file.are_allowed(rules.lines_in(history.sources), funds)

  books = make_books(history, funds.general)
  if options.held {
    out.write(review.report(books.waiting), "report", files_read(found, list))
  } else {
    out.write(iif.render(books.entries, options.chart()), "journal", files_read(found, list))
    for dependent in dependents.find(history) { warn(dependent.warning()) }
    warn_of_held_lines(books.waiting)
  }

  choose_exit(books.waiting, is_report: options.held)
}

// cli keeps just the last value of an option. It can collect them all in a List, but --help would
// then say that this one can be repeated.
fn refuse_second_list(arguments: [system.Setting]) {
  options = arguments[..arguments.find_where(argument => argument == "--") else arguments.size]
  if options.count(option => option.cut('=').0 == "--funds") > 1 {
    fail Failure { exit: :file_error, message: "--funds can be given only once" }
  }
}

fn read_funds(list: NamedFile?, general_fund: Name) -> Funds {
  file = list else return Funds(general_fund)
  text = file.read(if_not_utf8: :file_error)
  fund_list.parse(text, general_fund) catch e { fail file.failure(:file_error, "{e}") }
}

fn read_closings(values: [Text], funds: Funds) -> Closings {
  closings.parse(values, funds) catch e { fail Failure { exit: :file_error, message: "{e}" } }
}

fn read_sources(found: [Input], take funds: Funds, closed: Closings) -> List<Source> {
  claim if succeeds {
    every source in result { payout_file.are_allowed(source.payout.lines, old funds) }
  }

  claim if succeeds and not closed.ever_closes(old funds.general) {
    every source in result { payout_file.respects(source.payout, closed) }
  }

  files = inputs.load_oldest_first(found)
  var sources = List<Source>()
  for loaded in take files {
    invariant funds.extends(old funds)

    input = loaded.input
    payout = payout_file.parse(loaded.contents, edit funds, closed) catch e {
      fail input.file.failure(:bad_input, "{e}")
    }

    sources.push(Source { file: input.file.shown, payout, gets_entry: input.gets_entry })
  }

  sources
}

fn put_in_order(take sources: List<Source>) -> History {
  History(sources) catch conflict { fail Failure { exit: :bad_input, message: "{conflict}" } }
}

fn make_books(history: History, general_fund: Str) -> Books {
  history.books(general_fund) catch refusal {
    fail Failure { exit: :bad_input, message: "{refusal.file}: {refusal.reason}" }
  }
}

fn files_read(found: [Input], list: NamedFile?) -> List<NamedFile> {
  var files = found.map(input => input.file)
  if list is some(file) { files.push(file) }
  files
}

fn warn_of_held_lines(waiting: [HeldLine]) {
  for each in waiting {
    if each.gets_entry { warn(each.description()) }
  }
}

fn warn(message: Str) { Log.line("payout-journal: {system.unquoted_line(message)}") }

// A report covers every deposit, and a journal just those that it has entries for.
spec fn exit_for(waiting: [HeldLine], is_report: Bool) -> Exit {
  if waiting.any(each => is_report or each.gets_entry) { :needs_review } else { :done }
}

fn choose_exit(waiting: [HeldLine], is_report: Bool) -> Exit {
  claim result == exit_for(waiting, is_report)

  shows_any = if is_report { not waiting.is_empty() } else { waiting.any(each => each.gets_entry) }
  if shows_any { :needs_review } else { :done }
}
