// Reads the CSV file for one deposit or one settlement. README.md describes its columns.
import csv
import time
import ./closings { Closings, Successors }
import ./designations { Funds }
import ./money { Money }
import ./names
import ./payouts { Assignment, Fee, Gift, Header, HeaderKind, Item, Line, Outgoing, Payout, Refund }
import ./shares { Share, is_division }

// `line` is none if the fault isn't in any one line.
pub data Invalid { line: Int?, reason: Text }

pub Invalid is Shown {
  fn text(self) -> Text {
    if @line is some(line) { "line {line}: {@reason}" } else { @reason }
  }
}

// What can be wrong with a row.
type Problem =
  // In either kind of file:
  | no_id
  | bad_id
  | bad_amount
  | bad_cover
  | refund_sign
  | not_a_gift
  | undated(HeaderKind)
  | second_header(first: HeaderKind)
  // In a deposit's:
  | bad_type
  | stray_settlement(id: Text)
  | gift_sign
  | stray_text(Text)  // A gift's own `gift` cell has this, most likely a fund one column early.
  // In a settlement's:
  | cannot_be_held
  | gift_or_funds
  | wrong_parts

Problem is Shown {
  fn text(self) -> Text {
    match self {
      :no_id => "the id is missing"
      :bad_id => "an id can't hold a control character"
      :bad_amount => "the amount must be a number such as 12.50 or -12.50"
      :bad_cover => "the cover must be a number from zero up to less than the gift's amount"
      :refund_sign => "a refund's amount must be less than zero"
      :not_a_gift => "only a gift can have funds or a cover"
      :undated(kind) => "a {kind.name} needs a date such as 2027-01-31"
      :second_header(:deposit) => "a file can have only one deposit"
      :second_header(:settlement) => needs_own_file
      :bad_type => "the type must be deposit, settlement, gift, fee, refund or reserve"
      :stray_settlement(id) => blame(:settlement, id, needs_own_file)
      :gift_sign => "a gift's amount must be more than zero"
      :stray_text(text) => "a gift's \"gift\" cell must be blank or its own id, but has \"{text}\""
      :cannot_be_held => "a settlement's lines must be refunds or fees"
      :gift_or_funds => "a settlement's line needs either a gift or funds, and no cover"
      :wrong_parts => "the funds' amounts don't add up to the line's amount without its sign"
    }
  }
}

const needs_own_file = "a settlement needs a file of its own"

const padding = ascii_set(" \t")

// Something for each of the columns that are read.
data Columns<T> { type_name: T, id: T, date: T, amount: T, gift: T, funds: T, cover: T }
type Row = Columns<Text>

// `positions` says where those columns are among a row's `width` cells.
type Rows { reader: csv.Reader, positions: Columns<Int>, width: Size }

// What a row's `type` cell may say.
type RowType = deposit | settlement | gift | fee | refund | reserve

// The cells that are parsed alike in every type of row. A blank cover is zero.
data Basics { id: Text, amount: Money, cover: Money }

// What has been read of a file so far.
type Draft { has_header: Bool = false, lines: List<Line> = [] }

// A file that has been read only as far as its header, which says how to read the other lines even
// if it comes last. If `header` is none, `parse` says what's wrong with the file.
pub type Unparsed { pub readonly text: Text, kind: HeaderKind, pub readonly header: Header? }

pub fn Unparsed.new(take text: Text) -> Unparsed {
  (kind, row) = header_row(text) else return Unparsed { text, kind: :deposit, header: none }
  Unparsed { text, kind, header: header_of(row, kind) }
}

pub fn parse(file: Unparsed, edit funds: Funds, closings: Closings) -> Payout fails Invalid {
  claim if succeeds {
    funds.extends(old funds) and are_allowed(result.lines, funds)
  }

  claim if succeeds and not closings.ever_closes(funds.general) { respects(result, closings) }

  successors = file.header.map(header => closings.on(header.date)) else Successors()
  lines = read_rows(file, edit funds, successors) catch csv.ParseError(e) {
    fail Invalid { line: e.line, reason: "{e.kind.message()}" }
  }

  found = file.header else fail Invalid { line: none, reason: "there's no deposit line" }
  Payout(found, lines) catch problem {
    fail Invalid { line: none, reason: blame(found.kind, found.id, "{problem}") }
  }
}

pub spec fn are_allowed(lines: [Line], funds: Funds) -> Bool {
  every fund: Text {
    if payouts.name_fund(lines, fund) { funds.allows(fund) }
  }
}

// Whether no gift goes to a fund that has closed by the payout's date.
pub spec fn respects(payout: Payout, closings: Closings) -> Bool {
  every fund: Text {
    if payouts.give_to(payout.lines, fund) { not closings.is_closed(fund, payout.header.date) }
  }
}

spec fn give_to_open_funds(lines: [Line], successors: Successors) -> Bool {
  every fund: Text {
    if payouts.give_to(lines, fund) { not successors.is_closed(fund) }
  }
}

fn header_row(text: Str) -> (HeaderKind, Row)? {
  var rows = Rows(text) catch _ { return none }
  loop {
    row = try (rows.next() catch _ { none })
    for kind in HeaderKind.all {
      if row.type_name.equals_no_case_ascii(kind.name) { return (kind, row) }
    }
  }
}

fn header_of(row: Row, kind: HeaderKind) -> Header? {
  Header {
    kind,
    id: row.id,
    date: try time.Date.parse(row.date),
    amount: try money.parse(row.amount),
  }
}

// A settlement's refusal gives the id at fault.
fn blame(kind: HeaderKind, id: Str, reason: Str) -> Text {
  if kind is :deposit or id.is_empty() { reason } else { "{id}: {reason}" }
}

// csv.named_reader would refuse a heading that's repeated among the columns that are ignored.
fn Rows.new(text: Str) -> Rows {
  var reader = csv.reader(text, ',')
  _ = reader.next()  // An empty file leaves no headings, and is refused for that.
  positions = Columns<Int> {
    type_name: find_column("type", reader),
    id: find_column("id", reader),
    date: find_column("date", reader),
    amount: find_column("amount", reader),
    gift: find_column("gift", reader),
    funds: find_column("funds", reader),
    cover: find_column("cover", reader),
  }

  Rows { positions, width: reader.row.size, reader }
}

// Every column is required, or a misspelled "funds" would send each gift to the general fund.
fn find_column(name: Str, reader: csv.Reader) -> Int {
  headings = reader.row.map(cell => cell.trim().lower_ascii())
  if headings.count(heading => heading == name) > 1 {
    fail csv.ParseError { line: reader.line, kind: :duplicate_column }
  }

  headings.find(name) else fail Invalid { line: none, reason: "there's no column named {name}" }
}

// Skips the rows that are blank.
fn Rows.next(edit self) -> Row? {
  while @reader.next() {
    cells = @reader.row
    if cells.size != @width {
      fail csv.ParseError { line: @reader.line, kind: :wrong_cell_count }
    }

    if cells.all(cell => cell.is_blank()) { continue }

    return Row {
      type_name: @cell(@positions.type_name),
      id: @cell(@positions.id),
      date: @cell(@positions.date),
      amount: @cell(@positions.amount),
      gift: @cell(@positions.gift),
      funds: @cell(@positions.funds),
      cover: @cell(@positions.cover),
    }
  }

  none
}

fn Rows.cell(self, at: Int) -> Str { @reader.row[at].trim_chars(padding) }

fn read_rows(file: Unparsed, edit funds: Funds, successors: Successors) -> List<Line> {
  claim if succeeds { funds.extends(old funds) and are_allowed(result, funds) }

  claim if succeeds and not successors.is_closed(funds.general) {
    give_to_open_funds(result, successors)
  }

  var rows = Rows(file.text), draft = Draft {}
  while rows.next() is some(row) {
    draft.add(row, file.kind, edit funds, successors) catch e {
      reason: Text = match e {
        Problem(problem) => "{problem}"
        designations.Problem(problem) => problem.message
        designations.Unlisted(fund) => "\"{fund.name}\" isn't on the list of funds"
      }

      fail Invalid { line: rows.reader.line, reason: blame(file.kind, row.id, reason) }
    }
  }

  draft.lines
}

fn Draft.add(edit self, row: Row, kind: HeaderKind, edit funds: Funds, successors: Successors) {
  claim funds.extends(old funds)
  claim if are_allowed(old @lines, old funds) { are_allowed(@lines, funds) }
  claim if give_to_open_funds(old @lines, successors) and not successors.is_closed(funds.general) {
    give_to_open_funds(@lines, successors)
  }

  match kind {
    :deposit => @add_to_deposit(row, edit funds, successors)
    :settlement => @add_to_settlement(row, edit funds)
  }
}

// A deposit's file holds one deposit, and any gifts, fees, refunds and reserves.
fn Draft.add_to_deposit(edit self, row: Row, edit funds: Funds, successors: Successors) {
  row_type = type_of(row) else fail Problem.bad_type
  Basics { id, amount, cover } = basics_of(row)
  if row_type is not :gift { refuse_funds_and_cover(row, cover) }

  item: Item = match row_type {
    :deposit => return @add_header(row, :deposit)
    :settlement => fail Problem.stray_settlement(id)
    :gift => {
      if not row.gift.is_empty() and row.gift != id { fail Problem.stray_text(row.gift) }
      :gift(make_gift(amount, cover, row.funds, edit funds, successors))
    }
    :fee => :fee(make_fee(amount, row.gift))
    :refund => :refund(make_refund(amount, row.gift))
    :reserve => :reserve(amount)
  }

  @lines.push(Line { id, item })
}

// A settlement's file holds one settlement, and fees and refunds that each name a gift or funds.
fn Draft.add_to_settlement(edit self, row: Row, edit funds: Funds) {
  row_type = type_of(row) else fail Problem.cannot_be_held
  Basics { id, amount, cover } = basics_of(row)
  if row_type is :deposit | :settlement { refuse_funds_and_cover(row, cover) }

  item: Item = match row_type {
    :settlement => return @add_header(row, :settlement)
    :deposit => fail Problem.second_header(:settlement)
    :gift | :reserve => fail Problem.cannot_be_held
    :fee | :refund if cover != 0 or row.gift.is_empty() == row.funds.is_empty() =>
      fail Problem.gift_or_funds
    :fee if row.funds.is_empty() => :fee(make_fee(amount, row.gift))
    :refund if row.funds.is_empty() => :refund(make_refund(amount, row.gift))
    :fee => :assigned_fee(assign(amount, row.funds, edit funds))
    :refund => :assigned_refund(assign(outgoing(amount), row.funds, edit funds))
  }

  @lines.push(Line { id, item })
}

fn Draft.add_header(edit self, row: Row, kind: HeaderKind) {
  if @has_header { fail Problem.second_header(kind) }
  if header_of(row, kind) is none { fail Problem.undated(kind) }
  @has_header = true
}

fn type_of(row: Row) -> RowType? { RowType.from_name(row.type_name.lower_ascii()) }

fn basics_of(row: Row) -> Basics {
  Basics {
    id: parse_id(row.id) else fail Problem.no_id,
    amount: money.parse(row.amount) else fail Problem.bad_amount,
    cover: if row.cover.is_empty() {
      0
    } else {
      money.parse(row.cover) else fail Problem.bad_cover
    },
  }
}

fn refuse_funds_and_cover(row: Row, cover: Money) {
  if cover != 0 or not row.funds.is_empty() { fail Problem.not_a_gift }
}

fn make_fee(amount: Money, gift_cell: Str) -> Fee { Fee { amount, gift_id: parse_id(gift_cell) } }

fn make_refund(amount: Money, gift_cell: Str) -> Refund {
  Refund { amount: outgoing(amount), gift_id: parse_id(gift_cell) }
}

fn outgoing(amount: Money) -> Outgoing { Outgoing.of(amount) else fail Problem.refund_sign }

fn make_gift(
  amount: Money,
  cover: Money,
  designation: Str,
  edit funds: Funds,
  successors: Successors,
) -> Gift {
  claim if succeeds {
    result.amount == amount and is_division(result.cover, cover, result.given)
  }

  claim if succeeds {
    funds.is_as_chosen(result.given, amount - cover, designation, successors)
  }

  claim if succeeds { result.given.all(share => funds.allows(share.fund)) }
  claim if succeeds and not successors.is_closed(funds.general) {
    result.given.all(share => not successors.is_closed(share.fund))
  }

  claim funds.extends(old funds)

  if amount <= 0 { fail Problem.gift_sign }
  if not (0 <= cover < amount) { fail Problem.bad_cover }
  Gift(funds.designate(amount - cover, designation, successors), cover)
}

// Divides the amount as a gift of that size would be, and gives the parts its sign. The funds are
// the bookkeeper's own choice, so a closed one stays as it's written.
fn assign(amount: Money, designation: Str, edit funds: Funds) -> Assignment {
  claim if succeeds { result.amount == amount }
  claim if succeeds {
    funds.is_as_chosen(without_sign(result.parts, amount), amount.abs(), designation, Successors())
  }

  claim if succeeds { result.parts.all(share => funds.allows(share.fund)) }
  claim funds.extends(old funds)

  // designate's own message for this speaks of a gift and its cover.
  var parts = funds.designate(
    amount.abs(),
    designation,
    Successors(),
  ) catch designations.Problem.wrong_amounts {
    fail Problem.wrong_parts
  }

  if amount < 0 { parts = shares.negated(parts) }
  Assignment(parts)
}

spec fn without_sign(parts: [Share], whole: Money) -> [Share] {
  parts.map(part => Share { ..part, amount: if whole < 0 { -part.amount } else { part.amount } })
}

// Returns none for an empty cell.
fn parse_id(cell: Str) -> Text? {
  if not names.is_plain(cell) { fail Problem.bad_id }
  if cell.is_empty() { none } else { cell }
}
