// The command line, the files and the exit codes. No other module reaches outside the program.
import cli
import file_details
import io
import system
import ./closings { Closings }
import ./designations { Funds }
import ./fund_list
import ./history { History, Source }
import ./iif
import ./names { Name, fund_key }
import ./payout_file { Unparsed }
import ./review { HeldLine }

// Writes a balanced journal entry, in IIF, for each payout file from a donation processor.
data Options {
  payouts: List<Argument>,
  out: cli.File?,  // write the journal here, and not to standard output
  held: Bool,  // list the held lines that are still waiting, in place of the journal
  funds: cli.File?,  // a list of the funds that exist, one on each line
  close: List<Text>,  // from DATE on, gifts to FUND go to SUCCESSOR
  general_fund: Name = "General",  // the fund for gifts that name none
  bank_account: Name = "Checking",  // where the deposit arrives
  gift_account: Name = "Donations",  // income from gifts
  cover_account: Name = "Fees Covered by Donors",  // income that donors add for fees
  fee_account: Name = "Processing Fees",  // the expense of fees
  refund_account: Name = "Donation Refunds",  // gifts that are given back
  reserve_account: Name = "Processor Reserve",  // money that the processor holds back
  review_account: Name = "Held for Review",  // what can't be traced to a gift
}

Options is cli.Cli {
  out as "-o --out FILE", funds as "--funds FILE", close as "--close DATE:FUND=SUCCESSOR"
}

type Argument =
  | file(cli.File)     // a payout file, or a settlement of held lines
  | earlier(cli.File)  // an earlier file, or a folder of them. More may follow

Argument is cli.Cli { file as "FILE", earlier as "-e --earlier PATH" }

fn Options.chart(self) -> iif.Chart {
  iif.Chart {
    bank: @bank_account,
    gifts: @gift_account,
    cover: @cover_account,
    fees: @fee_account,
    refunds: @refund_account,
    reserve: @reserve_account,
    review: @review_account,
  }
}

table Exit     | code: u8 {
  done         | 0
  bad_input    | 1
  file_error   | 2
  needs_review | 3
}

data Failure { exit: Exit, message: Text }

// `name` is the path as messages show it, and `argument` counts the FILEs and PATHs before its own.
data Input { path: Path, name: Text, argument: Size = 0, gets_entry: Bool }

fn Input.failure(self, exit: Exit, reason: Str) -> Failure {
  Failure { exit, message: "{@name}: {reason}" }
}

data Loaded { input: Input, contents: Unparsed }

// One with no header comes first, since it's about to be refused.
fn Loaded.is_before(self, other: Loaded) -> Bool {
  theirs = other.contents.header else return false
  ours = @contents.header else return true
  if ours.sort_key() != theirs.sort_key() { return ours.sort_key() < theirs.sort_key() }
  @rank_among_copies() < other.rank_among_copies()
}

// The first copy of a payout may be what spells a fund, so its subfolder mustn't decide which that
// is.
fn Loaded.rank_among_copies(self) -> (Size, Str, Str) {
  (@input.argument, file_name(@input.name), @contents.text)
}

fn Input.read(self, if_not_utf8: Exit) -> Text {
  bytes = io.read(@path) catch e { fail @failure(:file_error, "{e.reason}") }
  bytes.into_text() else fail @failure(if_not_utf8, "the file isn't UTF-8")
}

fn Input.load(self) -> Loaded {
  Loaded { input: self, contents: Unparsed(@read(if_not_utf8: :bad_input)) }
}

fn read_funds(list: Input?, general_fund: Name) -> Funds {
  input = list else return Funds(general_fund)
  text = input.read(if_not_utf8: :file_error)
  fund_list.parse(text, general_fund) catch e { fail input.failure(:file_error, "{e}") }
}

fn read_sources(inputs: [Input], take funds: Funds, closed: Closings) -> List<Source> {
  claim if succeeds {
    every source in result { payout_file.are_allowed(source.payout.lines, old funds) }
  }

  claim if succeeds and not closed.ever_closes(old funds.general) {
    every source in result { payout_file.respects(source.payout, closed) }
  }

  // The oldest is parsed first, so that with no list a fund keeps its spelling as newer files
  // arrive.
  var files = inputs.map(input => input.load())
  files.sort_with((first, second) => first.is_before(second))

  var sources = List<Source>()
  for file in take files {
    invariant funds.extends(old funds)

    input = file.input
    payout = payout_file.parse(file.contents, edit funds, closed) catch e {
      fail input.failure(:bad_input, "{e}")
    }

    sources.push(Source { file: input.name, payout, gets_entry: input.gets_entry })
  }

  sources
}

fn find_inputs(arguments: [Argument], wants_entries: Bool) -> List<Input> {
  // A shell turns `--earlier old/*.csv` into one option and many FILEs, which mustn't be posted
  // again. But a run needs something to post, so a lone FILE may stand anywhere.
  first_earlier = arguments.find_where(argument => argument is :earlier(_)) else arguments.size
  has_lone_file = arguments.count(argument => argument is :file(_)) == 1

  var inputs = List<Input>()
  for at, argument in arguments {
    match argument {
      :file(file) if at < first_earlier or has_lone_file => inputs.push(Input {
        path: file.path(),
        name: file.text(),
        argument: at,
        gets_entry: wants_entries,
      })
      :file(file) | :earlier(file) => {
        found = earlier_inputs(file.path(), file.text(), at) catch io.Error(e) {
          fail Failure { exit: :file_error, message: "{file.text()}: {e.reason}" }
        }

        inputs.append(found)
      }
    }
  }

  if not wants_entries and arguments.is_empty() {
    fail Failure { exit: :file_error, message: "name the payout files to report on (see --help)" }
  }

  if wants_entries and not inputs.any(input => input.gets_entry) {
    fail Failure {
      exit: :file_error,
      message: "name the payout files to post, before any --earlier (see --help)",
    }
  }

  inputs
}

fn earlier_inputs(path: Path, name: Str, argument: Size) -> List<Input> {
  if not leads_to_folder(path) { return [Input { path, name, argument, gets_entry: false }] }

  // io.walk would look up hidden names too, and stop at one that it can't.
  var inputs = List<Input>(), waiting = io.list_names(path).reversed()
  while waiting.pop() is some(below) {
    if file_name(below).starts_with(".") { continue }
    input = Input {
      path: path.inside(below) else panic("a listing's names stay in their folder"),
      name: "{name.trim_suffix("/")}/{below}",
      argument,
      gets_entry: false,
    }

    {
      if file_details.metadata(input.path, follow: false)?.kind is some(:folder) {
        waiting.append(io.list_names(input.path).reversed().map(each => "{below}/{each}"))
      } else if has_csv_ending(below) and not leads_to_folder(input.path) {
        inputs.push(input)
      }
    } catch e {
      fail input.failure(:file_error, "{e.reason}")
    }
  }

  inputs
}

fn leads_to_folder(path: Path) -> Bool { io.stat(path)?.kind is some(:folder) }

fn file_name(path: Str) -> Str { path.cut_last('/').1 else path }

fn has_csv_ending(name: Str) -> Bool { name.lower_ascii().ends_with(".csv") }

// With the journal's name forgotten, a shell turns `-o payouts/*.csv` into a payout file to
// replace.
fn check_output_name(name: Str) {
  if has_csv_ending(name) {
    fail Failure {
      exit: :file_error,
      message: "{name}: --out can't end in .csv, since it could replace a payout file",
    }
  }
}

// cli keeps just the last value of an option. It can collect them all in a List, but --help would
// then say that this one can be repeated.
fn refuse_second_list(arguments: [system.Setting]) {
  options = arguments[..arguments.find_where(argument => argument == "--") else arguments.size]
  if options.count(option => option.cut('=').0 == "--funds") > 1 {
    fail Failure { exit: :file_error, message: "--funds can be given only once" }
  }
}

fn warn(message: Str) { Log.line("payout-journal: {system.unquoted_line(message)}") }

fn run(options: Options) -> Exit {
  // The output is made from the books that were proved, and only if no file was refused.
  claim before iif.render(rendered, _) {
    last History.books returned made and made.entries == rendered
  }

  claim before review.report(listed) { last History.books returned made and made.waiting == listed }
  claim before write_output(text, _, _) {
    if options.held {
      last review.report returned made and made == text
    } else {
      last iif.render returned made and made == text
    }
  }

  claim before write_output(_, _, _) {
    payout_file.parse never failed and History.new never failed and History.books never failed
  }

  // Gifts and fees go to the same general fund, which is the one that the user named. Only a list
  // may respell it.
  claim before History.books(_, fund) {
    every read_sources(_, funds, _) returned _ { funds.general == fund }
  }

  claim before History.books(_, fund) {
    fund_key(fund) == fund_key(options.general_fund)
      and (options.funds is not none or fund == options.general_fund)
  }

  // With a list, every fund in the journal is on it, spelled exactly as it is there.
  claim before iif.render(entries, _) {
    options.funds is none or any fund_list.parse(list, _) returned _ {
      every fund: Text {
        if entries.any(entry => entry.has_fund(fund)) { fund_list.is_listed(list, fund) }
      }
    }
  }

  // No gift or cover is credited to a fund on or after its closing day.
  claim before iif.render(entries, _) {
    last closings.parse(values, _) returned made
      and values == options.close
      and every entry in entries {
        every fund: Text {
          not (made.is_closed(fund, entry.header.date) and entry.has_gifts_for(fund))
        }
      }
  }

  // A run succeeds only if it wrote its output, and its exit code never hides a held line.
  claim if succeeds { write_output returned _ }
  claim if succeeds {
    last History.books returned made and result == exit_for(made.waiting, options.held)
  }

  refuse_second_list(Env.args())
  if options.out is some(file) { check_output_name(file.text()) }

  list =
    options.funds.map(file => Input { path: file.path(), name: file.text(), gets_entry: false })
  funds = read_funds(list, options.general_fund)
  closed = closings.parse(options.close, funds) catch e {
    fail Failure { exit: :file_error, message: "{e}" }
  }

  inputs = find_inputs(options.payouts, wants_entries: not options.held)
  sources = read_sources(inputs, funds, closed)
  payouts = History(sources) catch conflict {
    fail Failure { exit: :bad_input, message: "{conflict}" }
  }

  // Putting the payouts in order adds no fund.
  prove every source in payouts.sources { payout_file.are_allowed(source.payout.lines, funds) }
  prove every source in payouts.sources { payout_file.respects(source.payout, closed) }
  prove payout_file.are_allowed(history.lines_in(payouts.sources), funds)

  books = payouts.books(funds.general) catch refusal {
    fail Failure { exit: :bad_input, message: "{refusal.file}: {refusal.reason}" }
  }

  write_output(
    if options.held {
      review.report(books.waiting)
    } else {
      iif.render(books.entries, options.chart())
    },
    options.out?.path(),
    if list is some(input) { inputs + [input] } else { inputs },
  ) catch io.Error(e) {
    output = if options.held { "report" } else { "journal" }
    fail Failure { exit: :file_error, message: "can't write the {output}: {e.reason}" }
  }

  if options.held {
    return if books.waiting.is_empty() { :done } else { :needs_review }
  }

  report_dependents(payouts)
  report_held(books.waiting)
}

fn write_output(text: Str, out: Path?, inputs: [Input]) {
  for input in inputs {
    if out is some(path) and io.is_same_file(path, input.path) {
      fail input.failure(:file_error, "--out would overwrite this input")
    }
  }

  io.save_or_print(out, add => add(text))
}

// Nothing is remembered between runs, so only the user knows whether these have been posted.
fn report_dependents(payouts: History) {
  for dependent in payouts.dependents() {
    (id, posted) = (dependent.header.id, dependent.posted_id)
    warn(
      "{dependent.header.name()}: {dependent.line.description()} depends on {posted}. "
        + "If it was posted without {posted}'s file, post {id} again and replace its entry"
    )
  }
}

// A report covers every deposit, and a journal just those that it has entries for.
spec fn exit_for(waiting: [HeldLine], is_report: Bool) -> Exit {
  if waiting.any(each => is_report or each.has_entry) { :needs_review } else { :done }
}

fn report_held(waiting: [HeldLine]) -> Exit {
  claim result == exit_for(waiting, is_report: false)

  for each in waiting {
    if each.has_entry { warn(each.description()) }
  }

  if waiting.any(each => each.has_entry) { :needs_review } else { :done }
}

fn main() -> u8 {
  options = cli.read<Options>("payout-journal") catch e { return cli.report(e) }
  exit = run(options) catch failure {
    warn(failure.message)
    failure.exit
  }

  exit.code
}
