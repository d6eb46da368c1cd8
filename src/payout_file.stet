// Reads the processor's CSV file for one deposit. README.md describes its columns.
import arrays
import csv
import time
import ./designations { Funds }
import ./money { Money }
import ./names
import ./payouts { Deposit, Fee, Gift, Item, Line, Outgoing, Payout, Refund }
import ./shares { is_division }

// `line` is none if the fault isn't in any one line.
pub data Invalid { line: Int?, reason: Text }

pub Invalid is Shown {
  fn text(self) -> Text {
    if @line is some(line) { "line {line}: {@reason}" } else { @reason }
  }
}

table Problem    | message: Str {
  bad_type       | "the type must be deposit, gift, fee, refund or reserve"
  no_id          | "the id is missing"
  bad_id         | "an id can't hold a control character"
  bad_amount     | "the amount must be a number such as 12.50 or -12.50"
  bad_date       | "a deposit needs a date such as 2027-01-31"
  second_deposit | "a file can have only one deposit"
  gift_sign      | "a gift's amount must be more than zero"
  refund_sign    | "a refund's amount must be less than zero"
  bad_cover      | "the cover must be a number from zero up to less than the gift's amount"
  not_a_gift     | "only a gift can have funds or a cover"
}

// Every column is required, or a misspelled "funds" would send each gift to the general fund.
const columns: [Str; 7] = ["type", "id", "date", "amount", "gift", "funds", "cover"]

const padding = ascii_set(" \t")

data Row { kind: Text, id: Text, date: Text, amount: Text, gift: Text, funds: Text, cover: Text }

// `positions` says where each of `columns` is among a row's `width` cells.
type Rows { reader: csv.Reader, positions: [Int; 7], width: Size }

type Kind = deposit | gift | fee | refund | reserve

// What has been read of a file so far.
type Draft { deposit: Deposit? = none, lines: List<Line> = [] }

pub fn parse(text: Str, edit funds: Funds) -> Payout fails Invalid {
  Draft { deposit, lines } = read_rows(text, edit funds) catch csv.ParseError(e) {
    fail Invalid { line: e.line, reason: "{e.kind.message()}" }
  }

  found = deposit else fail Invalid { line: none, reason: "there's no deposit line" }
  Payout(found, lines) catch problem { fail Invalid { line: none, reason: "{problem}" } }
}

// Reads only as far as the deposit. If this is none, `parse` says what's wrong with the file.
pub fn deposit_in(text: Str) -> Deposit? {
  var rows = Rows(text) catch _ { return none }
  loop {
    row = try (rows.next() catch _ { none })
    if row.kind.equals_no_case_ascii("deposit") {
      return Deposit {
        id: row.id,
        date: try time.Date.parse(row.date),
        amount: try money.parse(row.amount),
      }
    }
  }
}

// csv.named_reader would refuse a heading that's repeated among the columns that are ignored.
fn Rows.new(text: Str) -> Rows {
  var reader = csv.reader(text, ',')
  headings: List<Text> = if reader.next() {
    reader.row.map(cell => cell.trim().lower_ascii())
  } else {
    []
  }

  positions = arrays.map(columns, column => {
    if headings.count(heading => heading == column) > 1 {
      fail csv.ParseError { line: reader.line, kind: :duplicate_column }
    }

    headings.find(column)
      else fail Invalid { line: none, reason: "there's no column named {column}" }
  })

  Rows { reader, positions, width: headings.size }
}

// Skips the rows that are blank.
fn Rows.next(edit self) -> Row? {
  while @reader.next() {
    cells = @reader.row
    if cells.size != @width {
      fail csv.ParseError { line: @reader.line, kind: :wrong_cell_count }
    }

    if cells.all(cell => cell.is_blank()) { continue }

    [kind, id, date, amount, gift, funds, cover] =
      arrays.map(@positions, at => cells[at].trim_chars(padding))
    return Row { kind, id, date, amount, gift, funds, cover }
  }

  none
}

fn read_rows(text: Str, edit funds: Funds) -> Draft {
  var rows = Rows(text), draft = Draft {}
  while rows.next() is some(row) {
    draft.add(row, edit funds) catch e {
      reason = match e {
        Problem(problem) => problem.message
        designations.Problem(problem) => problem.message
      }

      fail Invalid { line: rows.reader.line, reason }
    }
  }

  draft
}

fn Draft.add(edit self, row: Row, edit funds: Funds) {
  kind = Kind.from_name(row.kind.lower_ascii()) else fail Problem.bad_type
  id = parse_id(row.id) else fail Problem.no_id
  amount = money.parse(row.amount) else fail Problem.bad_amount
  cover: Money = if row.cover.is_empty() {
    0
  } else {
    money.parse(row.cover) else fail Problem.bad_cover
  }

  if kind is not :gift and (cover != 0 or not row.funds.is_empty()) { fail Problem.not_a_gift }

  item: Item = match kind {
    :deposit => {
      if @deposit is not none { fail Problem.second_deposit }
      date = time.Date.parse(row.date) else fail Problem.bad_date
      @deposit = Deposit { id, date, amount }
      return
    }
    :gift => :gift(make_gift(amount, cover, row.funds, edit funds))
    :fee => :fee(Fee { amount, gift_id: parse_id(row.gift) })
    :refund => {
      outgoing = Outgoing.of(amount) else fail Problem.refund_sign
      :refund(Refund { amount: outgoing, gift_id: parse_id(row.gift) })
    }
    :reserve => :reserve(amount)
  }

  @lines.push(Line { id, item })
}

fn make_gift(amount: Money, cover: Money, designation: Str, edit funds: Funds) -> Gift {
  claim if succeeds {
    result.amount == amount and is_division(result.cover, cover, result.given)
  }

  claim if succeeds {
    funds.is_as_chosen(result.given, amount - cover, designation)
  }

  if amount <= 0 { fail Problem.gift_sign }
  if not (0 <= cover < amount) { fail Problem.bad_cover }
  Gift(funds.designate(amount - cover, designation), cover)
}

// Returns none for an empty cell.
fn parse_id(cell: Str) -> Text? {
  if not names.is_plain(cell) { fail Problem.bad_id }
  if cell.is_empty() { none } else { cell }
}
