// Reads the CSV file for one deposit or one settlement. README.md describes its columns.
import csv
import time
import ./closings { Closings, Successors }
import ./designations { Funds }
import ./money { Money }
import ./names
import ./payouts { Assignment, Fee, Gift, Header, HeaderKind, Item, Line, Outgoing, Payout, Refund }
import ./shares { Share, is_division }

// `line` is none if the fault isn't in any one line.
pub data Invalid { line: Int?, reason: Text }

pub Invalid is Shown {
  fn text(self) -> Text {
    if @line is some(line) { "line {line}: {@reason}" } else { @reason }
  }
}

table Problem    | message: Str {
  bad_type       | "the type must be deposit, settlement, gift, fee, refund or reserve"
  no_id          | "the id is missing"
  bad_id         | "an id can't hold a control character"
  bad_amount     | "the amount must be a number such as 12.50 or -12.50"
  bad_date       | "a deposit needs a date such as 2027-01-31"
  second_deposit | "a file can have only one deposit"
  undated        | "a settlement needs a date such as 2027-01-31"
  second_header  | "a settlement needs a file of its own"
  cannot_be_held | "a settlement's lines must be refunds or fees"
  gift_or_funds  | "a settlement's line needs either a gift or funds, and no cover"
  wrong_parts    | "the funds' amounts don't add up to the line's amount without its sign"
  gift_sign      | "a gift's amount must be more than zero"
  refund_sign    | "a refund's amount must be less than zero"
  bad_cover      | "the cover must be a number from zero up to less than the gift's amount"
  not_a_gift     | "only a gift can have funds or a cover"
}

// What a gift's own line has in its `gift` cell, which is most likely a fund one column early.
data StrayText { text: Text }

const padding = ascii_set(" \t")

// Something for each of the columns that are read.
data Columns<T> { kind: T, id: T, date: T, amount: T, gift: T, funds: T, cover: T }
type Row = Columns<Text>

// `positions` says where those columns are among a row's `width` cells.
type Rows { reader: csv.Reader, positions: Columns<Int>, width: Size }

type Kind = deposit | settlement | gift | fee | refund | reserve

// What has been read of a file so far.
type Draft { kind: HeaderKind, has_header: Bool = false, lines: List<Line> = [] }

// A file that has been read only as far as its header, which says how to read the other lines even
// if it comes last. If `header` is none, `parse` says what's wrong with the file.
pub type Unparsed { pub readonly text: Text, kind: HeaderKind, pub readonly header: Header? }

pub fn Unparsed.new(take text: Text) -> Unparsed {
  (kind, row) = header_row(text) else return Unparsed { text, kind: :deposit, header: none }
  Unparsed { text, kind, header: header_of(row, kind) }
}

pub fn parse(file: Unparsed, edit funds: Funds, closings: Closings) -> Payout fails Invalid {
  claim if succeeds {
    funds.extends(old funds) and are_allowed(result.lines, funds)
  }

  claim if succeeds and not closings.ever_closes(funds.general) { respects(result, closings) }

  successors = file.header.map(header => closings.on(header.date)) else Successors()
  Draft { kind, lines, .. } = read_rows(file, edit funds, successors) catch csv.ParseError(e) {
    fail Invalid { line: e.line, reason: "{e.kind.message()}" }
  }

  found = file.header else fail Invalid { line: none, reason: "there's no deposit line" }
  Payout(found, lines) catch problem {
    fail Invalid { line: none, reason: blame(kind, found.id, "{problem}") }
  }
}

pub spec fn are_allowed(lines: [Line], funds: Funds) -> Bool {
  every fund: Text {
    if payouts.name_fund(lines, fund) { funds.allows(fund) }
  }
}

// Whether no gift goes to a fund that has closed by the payout's date.
pub spec fn respects(payout: Payout, closings: Closings) -> Bool {
  every fund: Text {
    if payouts.give_to(payout.lines, fund) { not closings.is_closed(fund, payout.header.date) }
  }
}

spec fn give_to_open_funds(lines: [Line], successors: Successors) -> Bool {
  every fund: Text {
    if payouts.give_to(lines, fund) { not successors.is_closed(fund) }
  }
}

fn header_row(text: Str) -> (HeaderKind, Row)? {
  var rows = Rows(text) catch _ { return none }
  loop {
    row = try (rows.next() catch _ { none })
    for kind in HeaderKind.all {
      if row.kind.equals_no_case_ascii(kind.name) { return (kind, row) }
    }
  }
}

fn header_of(row: Row, kind: HeaderKind) -> Header? {
  Header {
    kind,
    id: row.id,
    date: try time.Date.parse(row.date),
    amount: try money.parse(row.amount),
  }
}

// A settlement's refusal gives the id at fault.
fn blame(kind: HeaderKind, id: Str, reason: Str) -> Text {
  if kind is :deposit or id.is_empty() { reason } else { "{id}: {reason}" }
}

// csv.named_reader would refuse a heading that's repeated among the columns that are ignored.
fn Rows.new(text: Str) -> Rows {
  var reader = csv.reader(text, ',')
  _ = reader.next()  // An empty file leaves no headings, and is refused for that.
  positions = Columns<Int> {
    kind: find_column("type", reader),
    id: find_column("id", reader),
    date: find_column("date", reader),
    amount: find_column("amount", reader),
    gift: find_column("gift", reader),
    funds: find_column("funds", reader),
    cover: find_column("cover", reader),
  }

  Rows { positions, width: reader.row.size, reader }
}

// Every column is required, or a misspelled "funds" would send each gift to the general fund.
fn find_column(name: Str, reader: csv.Reader) -> Int {
  headings = reader.row.map(cell => cell.trim().lower_ascii())
  if headings.count(heading => heading == name) > 1 {
    fail csv.ParseError { line: reader.line, kind: :duplicate_column }
  }

  headings.find(name) else fail Invalid { line: none, reason: "there's no column named {name}" }
}

// Skips the rows that are blank.
fn Rows.next(edit self) -> Row? {
  while @reader.next() {
    cells = @reader.row
    if cells.size != @width {
      fail csv.ParseError { line: @reader.line, kind: :wrong_cell_count }
    }

    if cells.all(cell => cell.is_blank()) { continue }

    return Row {
      kind: @cell(@positions.kind),
      id: @cell(@positions.id),
      date: @cell(@positions.date),
      amount: @cell(@positions.amount),
      gift: @cell(@positions.gift),
      funds: @cell(@positions.funds),
      cover: @cell(@positions.cover),
    }
  }

  none
}

fn Rows.cell(self, at: Int) -> Str { @reader.row[at].trim_chars(padding) }

fn read_rows(file: Unparsed, edit funds: Funds, successors: Successors) -> Draft {
  claim if succeeds {
    funds.extends(old funds) and are_allowed(result.lines, funds)
  }

  claim if succeeds and not successors.is_closed(funds.general) {
    give_to_open_funds(result.lines, successors)
  }

  var rows = Rows(file.text), draft = Draft { kind: file.kind }
  while rows.next() is some(row) {
    draft.add(row, edit funds, successors) catch e {
      reason: Text = match e {
        Problem(problem) => problem.message
        StrayText(stray) =>
          "a gift's \"gift\" cell must be blank or its own id, but has \"{stray.text}\""
        designations.Problem(:wrong_amounts) if draft.kind is :settlement =>
          Problem.wrong_parts.message
        designations.Problem(problem) => problem.message
        designations.Unlisted(fund) => "\"{fund.name}\" isn't on the list of funds"
      }

      fail Invalid { line: rows.reader.line, reason: blame(draft.kind, row.id, reason) }
    }
  }

  draft
}

fn Draft.add(edit self, row: Row, edit funds: Funds, successors: Successors) {
  claim funds.extends(old funds)
  claim if are_allowed(old @lines, old funds) { are_allowed(@lines, funds) }
  claim if give_to_open_funds(old @lines, successors) and not successors.is_closed(funds.general) {
    give_to_open_funds(@lines, successors)
  }

  kind = Kind.from_name(row.kind.lower_ascii())
    else fail if @kind is :settlement { Problem.cannot_be_held } else { Problem.bad_type }
  id = parse_id(row.id) else fail Problem.no_id
  amount = money.parse(row.amount) else fail Problem.bad_amount
  cover: Money = if row.cover.is_empty() {
    0
  } else {
    money.parse(row.cover) else fail Problem.bad_cover
  }

  if @kind is :settlement and kind is not :deposit | :settlement {
    if kind is not :fee | :refund { fail Problem.cannot_be_held }
    if cover != 0 or row.gift.is_empty() == row.funds.is_empty() { fail Problem.gift_or_funds }
  } else if kind is not :gift and (cover != 0 or not row.funds.is_empty()) {
    fail Problem.not_a_gift
  }

  item: Item = match kind {
    :deposit if @kind is :deposit => {
      if @has_header { fail Problem.second_deposit }
      if header_of(row, :deposit) is none { fail Problem.bad_date }
      @has_header = true
      return
    }
    :deposit => fail Problem.second_header
    :settlement => {
      @kind = :settlement  // A deposit's file that has one too is refused as a bad settlement.
      if @has_header { fail Problem.second_header }
      if header_of(row, :settlement) is none { fail Problem.undated }
      @has_header = true
      return
    }
    :gift => {
      if not row.gift.is_empty() and row.gift != id { fail StrayText { text: row.gift } }
      :gift(make_gift(amount, cover, row.funds, edit funds, successors))
    }
    :fee if not row.funds.is_empty() => :assigned_fee(assign(amount, row.funds, edit funds))
    :refund if not row.funds.is_empty() => {
      if amount >= 0 { fail Problem.refund_sign }
      :assigned_refund(assign(amount, row.funds, edit funds))
    }
    :fee => :fee(Fee { amount, gift_id: parse_id(row.gift) })
    :refund => {
      outgoing = Outgoing.of(amount) else fail Problem.refund_sign
      :refund(Refund { amount: outgoing, gift_id: parse_id(row.gift) })
    }
    :reserve => :reserve(amount)
  }

  @lines.push(Line { id, item })
}

fn make_gift(
  amount: Money,
  cover: Money,
  designation: Str,
  edit funds: Funds,
  successors: Successors,
) -> Gift {
  claim if succeeds {
    result.amount == amount and is_division(result.cover, cover, result.given)
  }

  claim if succeeds {
    funds.is_as_chosen(result.given, amount - cover, designation, successors)
  }

  claim if succeeds { result.given.all(share => funds.allows(share.fund)) }
  claim if succeeds and not successors.is_closed(funds.general) {
    result.given.all(share => not successors.is_closed(share.fund))
  }

  claim funds.extends(old funds)

  if amount <= 0 { fail Problem.gift_sign }
  if not (0 <= cover < amount) { fail Problem.bad_cover }
  Gift(funds.designate(amount - cover, designation, successors), cover)
}

// Divides the amount as a gift of that size would be, and gives the parts its sign. The funds are
// the bookkeeper's own choice, so a closed one stays as it's written.
fn assign(amount: Money, designation: Str, edit funds: Funds) -> Assignment {
  claim if succeeds { result.amount == amount }
  claim if succeeds {
    funds.is_as_chosen(without_sign(result.parts, amount), amount.abs(), designation, Successors())
  }

  claim if succeeds { result.parts.all(share => funds.allows(share.fund)) }
  claim funds.extends(old funds)

  var parts = funds.designate(amount.abs(), designation, Successors())
  if amount < 0 { parts = shares.negated(parts) }
  Assignment(parts)
}

spec fn without_sign(parts: [Share], whole: Money) -> [Share] {
  parts.map(part => Share { ..part, amount: if whole < 0 { -part.amount } else { part.amount } })
}

// Returns none for an empty cell.
fn parse_id(cell: Str) -> Text? {
  if not names.is_plain(cell) { fail Problem.bad_id }
  if cell.is_empty() { none } else { cell }
}
