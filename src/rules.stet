// What has to become of each line, in terms of the files and of what was posted before it.
//
// Only claims use these. They mention no register, so they share none of its bookkeeping.
import ./gift_register { Outcome }
import ./journal { Account, Held }
import ./payouts { Fee, Gift, Line, Refund, gift_among }
import ./review { HeldLine }
import ./shares { Share, cents_for, cents_in, is_division, is_within_a_cent }

// A line, and where it was traced to. Only a refund, or a fee that names a gift, has an outcome.
pub spec data Posting { line: Line, outcome: Outcome? }

// The lines whose gifts are known when a line is reached, and all that has been posted by then.
pub spec data Past { known: List<Line> = [], postings: List<Posting> = [] }

pub spec fn Past.then(self, postings: [Posting]) -> Past {
  Past { known: @known, postings: @postings + postings }
}

pub spec fn Past.allows_in_turn(self, postings: [Posting]) -> Bool {
  every at, posting in postings { @then(postings[..at]).allows(posting) }
}

pub spec fn Past.allows(self, posting: Posting) -> Bool {
  match posting.line.item {
    :gift(_) | :reserve(_) | :assigned_fee(_) | :assigned_refund(_) => posting.outcome is none
    :fee(fee) => @allows_fee(fee, posting.outcome)
    :refund(refund) => @allows_refund(refund, posting.outcome)
  }
}

spec fn Past.allows_fee(self, fee: Fee, outcome: Outcome?) -> Bool {
  if fee.gift_id is none { return outcome is none }
  gift = gift_among(@known, fee.gift_id) else return outcome is some(:held(:unknown_gift))
  outcome is some(:traced(parts))
    and cents_in(parts) == fee.amount.units
    and is_division(parts, fee.amount, gift.given)
}

spec fn Past.allows_refund(self, refund: Refund, outcome: Outcome?) -> Bool {
  id = refund.gift_id else return outcome is some(:held(:unknown_gift))
  gift = gift_among(@known, id) else return outcome is some(:held(:unknown_gift))
  refunded = @cents_refunded(id) - refund.amount.units
  if refunded > gift.amount.units { return outcome is some(:held(:exceeds_gift)) }

  outcome is some(:traced(parts))
    and cents_in(parts) == -refund.amount.units
    and comes_from(gift, parts)
    and every at, part in parts {
      is_fair_part(gift, at, @given_back(id, at) + part.amount.units, refunded)
    }
}

// Whether a refund has a part for each of the gift's shares and then its cover's, and pays no fund.
pub spec fn comes_from(gift: Gift, parts: [Share]) -> Bool {
  received = gift.given + gift.cover
  parts.size == received.size
    and every at, part in parts { part.fund == received[at].fund and part.amount >= 0 }
}

// Whether one share may have given back `cents`, once the gift's refunds have come to `refunded`.
pub spec fn is_fair_part(gift: Gift, at: Int, cents: Int, refunded: Int) -> Bool {
  from_given = min(refunded, cents_in(gift.given))
  if at < gift.given.size {
    is_part_of(gift.given, at, cents, from_given)
  } else {
    is_part_of(gift.cover, at - gift.given.size, cents, refunded - from_given)
  }
}

spec fn is_part_of(received: [Share], at: Int, cents: Int, refunded: Int) -> Bool {
  whole = cents_in(received)
  received.get(at) is some(share)
    and 0 <= cents <= share.amount.units
    and (whole == 0 or is_within_a_cent(cents, refunded, share.amount.units, whole))
}

pub spec fn Past.cents_refunded(self, gift_id: Str) -> Int {
  @postings.sum(posting => cents_in(posting.refund_of(gift_id)))
}

pub spec fn Past.given_back(self, gift_id: Str, at: Int) -> Int {
  @postings.sum(posting => cents_at(posting.refund_of(gift_id), at))
}

pub spec fn Posting.refund_of(self, gift_id: Str) -> [Share] {
  if @line.item is :refund(refund) and refund.gift_id is some(id) and id == gift_id {
    @traced()
  } else {
    []
  }
}

pub spec fn Posting.traced(self) -> [Share] {
  if @outcome is some(:traced(parts)) { parts } else { [] }
}

pub spec fn cents_at(parts: [Share], at: Int) -> Int { parts.get(at)?.amount.units else 0 }

// Whether a payout with these postings may debit this account and fund with `cents`. That's exact,
// apart from which funds pay the odd cents of the fees that name no gift.
pub spec fn is_due(
  postings: [Posting],
  account: Account,
  fund: Text?,
  cents: Int,
  general_fund: Str,
) -> Bool {
  rest = postings.sum(posting => posting.debit(account, fund)) - cents
  (:fees, some(name)) = (account, fund) else return rest == 0
  fees = common_fees_in(postings)
  gifts = given_in(postings)
  if gifts.is_empty() {
    return rest == if name == general_fund { fees } else { 0 }
  }

  is_within_a_cent(rest, fees, cents_for(gifts, name), cents_in(gifts))
}

pub spec fn Posting.debit(self, account: Account, fund: Text?) -> Int {
  match (@line.item, account, fund) {
    (:gift(gift), :gifts, some(name)) => -cents_for(gift.given, name)
    (:gift(gift), :cover, some(name)) => -cents_for(gift.cover, name)
    (:fee(_), :fees, some(name)) => -cents_for(@traced(), name)
    (:refund(_), :refunds, some(name)) => cents_for(@traced(), name)
    (:assigned_fee(assigned), :fees, some(name)) => -cents_for(assigned.parts, name)
    (:assigned_refund(assigned), :refunds, some(name)) => -cents_for(assigned.parts, name)
    (:reserve(amount), :reserve, none) => -amount.units
    (_, :review, none) if @outcome is some(:held(_)) => -@line.amount().units
    else => 0
  }
}

pub spec fn common_fees_in(postings: [Posting]) -> Int {
  postings.sum(posting => if posting.line.item is :fee(fee) and fee.gift_id is none {
    fee.amount.units
  } else {
    0
  })
}

pub spec fn given_in(postings: [Posting]) -> [Share] {
  postings.flat_map(posting => if posting.line.item is :gift(gift) { gift.given } else { [] })
}

pub spec fn held_in(postings: [Posting]) -> [Held] { postings.flat_map(posting => posting.held()) }

spec fn Posting.held(self) -> [Held] {
  if @outcome is some(:held(reason)) { [Held { line: @line, reason }] } else { [] }
}

// Whether one settlement may have `lines`, given all that was held and settled before it.
pub spec fn may_settle(lines: [Line], held: [HeldLine], settled: [Line]) -> Bool {
  every piece in lines {
    not has_name(settled, piece.name())
      and held.any(each => is_piece_of(each.held.line, piece, lines))
  }
}

// Whether `piece` has the name and the sign of `whole`, and with the others comes to exactly that.
spec fn is_piece_of(whole: Line, piece: Line, lines: [Line]) -> Bool {
  piece.name() == whole.name()
    and keeps_sign(piece.amount().units, whole.amount().units)
    and cents_named(lines, piece.name()) == whole.amount().units
}

pub spec fn keeps_sign(piece: Int, whole: Int) -> Bool {
  (piece <= 0 or whole > 0) and (piece >= 0 or whole < 0)
}

pub spec fn has_name(lines: [Line], name: Text) -> Bool { lines.any(line => line.name() == name) }

pub spec fn cents_named(lines: [Line], name: Text) -> Int {
  lines.sum(line => if line.name() == name { line.amount().units } else { 0 })
}

pub spec fn cents_held(lines: [HeldLine]) -> Int {
  lines.sum(each => each.held.line.amount().units)
}
