// A deposit or a settlement, and the lines that explain it. Every amount is signed by its effect on
// the deposit, which in a settlement is the one that held the line.
import time
import ./money { Money }
import ./shares { Share, are_proportions, cents_for, cents_in, is_division }

// `cover` is what the donor added for the fees, and `given` is the rest of `amount`.
pub type Gift {
  pub readonly amount: Money,
  pub readonly given: List<Share>,
  pub readonly cover: List<Share>,
}
  claim cents_in(@given) + cents_in(@cover) == @amount.units
  claim are_proportions(@given)
  claim every share in @cover { share.amount >= 0 }

  // A fund has one share of each, so whatever is within a cent for a share is so for its fund.
  claim @given.all_distinct(share => share.fund)
  claim @cover.map(share => share.fund) == @given.map(share => share.fund)

// The cover follows the gift, since it's the gift's funds that bear its fee.
pub fn Gift.new(take given: List<Share>, cover: Money) -> Gift {
  proved require are_proportions(given) and cover >= 0
  proved require given.all_distinct(share => share.fund)
  claim result.amount.units == cents_in(given) + cover.units
  claim result.given == given and is_division(result.cover, cover, given)

  Gift {
    amount: given.sum(share => share.amount) + cover,
    cover: shares.divide(cover, given),
    given,
  }
}

pub type Outgoing = Money where it < 0

pub data Refund { amount: Outgoing, gift_id: Text? }

// A fee that the processor gives back is positive.
pub data Fee { amount: Money, gift_id: Text? }

// A fee or a refund that a settlement divides among funds, and traces to no gift.
pub type Assignment { pub readonly amount: Money, pub readonly parts: List<Share> }
  claim cents_in(@parts) == @amount.units

pub fn Assignment.new(take parts: List<Share>) -> Assignment {
  claim result.parts == parts

  Assignment { amount: parts.sum(part => part.amount), parts }
}

// A reserve is negative when it's held back, and positive when it's released.
pub type Item =
  | gift(Gift)
  | fee(Fee)
  | refund(Refund)
  | reserve(Money)
  | assigned_fee(Assignment)
  | assigned_refund(Assignment)

pub data Line { id: Text, item: Item }

pub fn Line.amount(self) -> Money {
  match @item {
    :gift(gift) => gift.amount
    :fee(fee) => fee.amount
    :refund(refund) => refund.amount
    :reserve(amount) => amount
    :assigned_fee(assigned) | :assigned_refund(assigned) => assigned.amount
  }
}

// The gift that a fee or a refund names.
pub fn Line.gift_id(self) -> Text? {
  match @item {
    :fee(fee) => fee.gift_id
    :refund(refund) => refund.gift_id
    :gift(_) | :reserve(_) | :assigned_fee(_) | :assigned_refund(_) => none
  }
}

table type_name(item: Item) -> Str {
  :gift(_)                          => "gift"
  :fee(_) or :assigned_fee(_)       => "fee"
  :refund(_) or :assigned_refund(_) => "refund"
  :reserve(_)                       => "reserve"
}

// No two lines may have the same name. It includes the type, so that a fee can reuse its gift's id.
pub fn Line.name(self) -> Text { "{type_name(@item)} {@id}" }

// Says which line this is, for a person who has to find it.
pub fn Line.description(self) -> Text {
  match @item {
    :gift(_) | :assigned_fee(_) | :assigned_refund(_) => @name()
    :fee(fee) => "{@name()}{for_gift(fee.gift_id)}"
    :refund(refund) => "{@name()}{for_gift(refund.gift_id)}"
    :reserve(amount) => if amount > 0 { "{@id} released" } else { "{@id} held back" }
  }
}

fn for_gift(gift_id: Text?) -> Text {
  if gift_id is some(id) { " for gift {id}" } else { "" }
}

// The first gift that has this id.
pub spec fn gift_among(lines: [Line], id: Text?) -> Gift? {
  line = try lines.first_where(each => each.id == id and each.item is :gift(_))
  if line.item is :gift(gift) { gift } else { none }
}

pub proof fn gift_among_joined(first: [Line], second: [Line]) {
  claim every id: Text? {
    gift_among(first + second, id) == (gift_among(first, id) else gift_among(second, id))
  }
}

// A settlement is laid out and posted as a deposit is, but its money is in the review account.
pub table HeaderKind | title: Str {
  deposit            | "Deposit"
  settlement         | "Settlement"
}

pub data Header { kind: HeaderKind, id: Text, date: time.Date, amount: Money }

pub fn Header.is_settlement(self) -> Bool { @kind is :settlement }

pub fn Header.name(self) -> Text { "{@kind.name} {@id}" }

// Nothing says which of a day's deposits came first, so they're taken by id. Its settlements
// follow.
pub fn Header.sort_key(self) -> (time.Date, Bool, Text) { (@date, @is_settlement(), @id) }

pub type Payout { pub readonly header: Header, pub readonly lines: List<Line> }
  // The lines explain the deposit, to the cent.
  claim @lines.sum(line => line.amount().units) == @header.amount.units

// The cents that this payout's gifts and their covers bring to a fund.
pub spec fn Payout.received_by(self, fund: Str) -> Int {
  @lines.sum(line => line.received_by(fund))
}

pub spec fn Line.received_by(self, fund: Str) -> Int {
  if @item is :gift(gift) { cents_for(gift.given, fund) + cents_for(gift.cover, fund) } else { 0 }
}

// The cents that these lines refund from a fund without tracing them to a gift.
pub spec fn assigned_refunds(lines: [Line], fund: Str) -> Int {
  lines.sum(line => line.assigned_refund(fund))
}

pub spec fn Line.assigned_refund(self, fund: Str) -> Int {
  if @item is :assigned_refund(assigned) { -cents_for(assigned.parts, fund) } else { 0 }
}

// Whether a gift or an assignment among these lines has a share for this fund, even one of nothing.
pub spec fn name_fund(lines: [Line], fund: Str) -> Bool {
  lines.any(line => line.named_shares().any(share => share.fund == fund))
}

// Whether a gift among these lines has a share for this fund, even one of nothing.
pub spec fn give_to(lines: [Line], fund: Str) -> Bool {
  lines.any(line => line.item is :gift(gift) and gift.given.any(share => share.fund == fund))
}

spec fn Line.named_shares(self) -> [Share] {
  match @item {
    :gift(gift) => gift.given
    :assigned_fee(assigned) | :assigned_refund(assigned) => assigned.parts
    :fee(_) | :refund(_) | :reserve(_) => []
  }
}

pub type Problem = unexplained(header: Header, lines: Money) | too_large

pub Problem is Shown {
  fn text(self) -> Text {
    match self {
      :unexplained(header, lines) =>
        "the {header.kind.name} is {header.amount}, but its lines add up to {lines}"
      :too_large => "the amounts are too large to add up"
    }
  }
}

pub fn Payout.new(take header: Header, take lines: List<Line>) -> Payout {
  claim if succeeds { result.header == header and result.lines == lines }
  claim if lines.sum(line => line.amount().units.abs()) <= Int.max_value() {
    succeeds == (lines.sum(line => line.amount().units) == header.amount.units)
  } else {
    fails :too_large
  }

  // If this fits, so does every total in the payout's journal entry.
  if lines.sum(line => i128(line.amount().units).abs()) > Int.max_value() { fail Problem.too_large }

  total = lines.sum(line => line.amount())
  if total != header.amount { fail Problem.unexplained(header, total) }
  Payout { header, lines }
}

// A payout, and the file that it came from. One that gets no entry is only there for the gifts,
// refunds and settlements that the others may depend on, and for the held lines that --held lists.
pub data Source { file: Text, payout: Payout, gets_entry: Bool }
