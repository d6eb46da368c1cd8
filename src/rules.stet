// The terms of the claims on History.books: first what a whole run has to come to, and then what
// has to become of each line, given the files and the postings before it.
//
// Only claims use these. They mention no register, so they share none of its bookkeeping.
import time
import ./gift_register { Outcome }
import ./history { Books }
import ./journal { Account, Entry, Untraced, debits_to }
import ./payouts { Fee, Gift, Line, Payout, Refund, Source, gift_among }
import ./review { HeldLine }
import ./shares { Share, cents_for, cents_in, is_division, is_within_a_cent }

// What became of each line of each payout.
pub spec data Replay { payouts: List<Replayed> }
pub spec data Replayed { source: Source, postings: List<Posting> }

// Whether `books` is just what these payouts come to, once each has been replayed by the rules.
pub spec fn comes_to(
  sources: [Source],
  books: Books,
  replayed: [Replayed],
  general_fund: Str,
) -> Bool {
  opaque
  replayed.map(each => each.source) == sources
    and are_traced_in_turn(sources, replayed)
    and are_entries_for(books.entries, replayed, general_fund)
    and are_settled_in_turn(replayed)
    and books.waiting == waiting_after(replayed)
}

// Each line meets the gifts up to its header's date, as all the postings before it left them.
pub spec fn are_traced_in_turn(sources: [Source], replayed: [Replayed]) -> Bool {
  every at, each in replayed {
    known = lines_in(up_to(sources, each.source.payout.header.date))
    each.postings.map(made => made.line) == each.source.payout.lines
      and Past { known, postings: postings_in(replayed[..at]) }.allows_in_turn(each.postings)
  }
}

// A settlement holds nothing itself, and settles only what was held before it and not yet settled.
pub spec fn are_settled_in_turn(replayed: [Replayed]) -> Bool {
  every at, each in replayed {
    not each.source.payout.header.is_settlement()
      or (untraced_in(each.postings).is_empty()
        and may_settle(
          each.source.payout.lines,
          held_lines_in(replayed[..at]),
          settled_in(replayed[..at]),
        ))
  }
}

spec fn waiting_after(replayed: [Replayed]) -> [HeldLine] {
  held_lines_in(replayed)
    .filter(each => not has_name(settled_in(replayed), each.untraced.line.name()))
}

pub spec fn held_lines_in(replayed: [Replayed]) -> [HeldLine] {
  replayed.flat_map(each => held_lines(each.source, untraced_in(each.postings)))
}

pub spec fn held_lines(source: Source, lines: [Untraced]) -> [HeldLine] {
  lines.map(untraced => HeldLine {
    deposit_id: source.payout.header.id,
    untraced,
    gets_entry: source.gets_entry,
  })
}

pub spec fn settled_in(replayed: [Replayed]) -> [Line] {
  replayed.flat_map(each => settled_lines(each.source))
}

pub spec fn settled_lines(source: Source) -> [Line] {
  if source.payout.header.is_settlement() { source.payout.lines } else { [] }
}

pub spec fn lines_in(sources: [Source]) -> [Line] {
  sources.flat_map(source => source.payout.lines)
}

pub spec fn up_to(sources: [Source], date: time.Date) -> [Source] {
  sources.filter(source => source.payout.header.date <= date)
}

pub spec fn postings_in(replayed: [Replayed]) -> [Posting] {
  replayed.flat_map(each => each.postings)
}

pub spec fn are_entries_for(entries: [Entry], replayed: [Replayed], general_fund: Str) -> Bool {
  with_entries = replayed.filter(each => each.source.gets_entry)
  entries.size == with_entries.size
    and every at, entry in entries { is_entry_for(entry, with_entries[at], general_fund) }
}

pub spec fn is_entry_for(entry: Entry, replayed: Replayed, general_fund: Str) -> Bool {
  entry.header == replayed.source.payout.header and every account: Account {
    every fund: Text? {
      is_due(replayed.postings, account, fund, debits_to(entry.splits, account, fund), general_fund)
    }
  }
}

pub spec fn all_get_entries(sources: [Source]) -> Bool { sources.all(source => source.gets_entry) }

// The cents that a fund has from gifts and covers, less refunds.
pub spec fn kept_by(entries: [Entry], fund: Text) -> Int {
  entries.sum(
    entry => -debits_to(entry.splits, :gifts, fund)
      - debits_to(entry.splits, :cover, fund)
      - debits_to(entry.splits, :refunds, fund)
  )
}

pub spec fn has_only_gifts_of(entry: Entry, payout: Payout) -> Bool {
  entry.header == payout.header and every fund: Text {
    if entry.has_gifts_for(fund) { payouts.give_to(payout.lines, fund) }
  }
}

// The cents that these entries debit to the review account.
pub spec fn in_review(entries: [Entry]) -> Int { entries.sum(entry => review_debit(entry)) }

pub spec fn review_debit(entry: Entry) -> Int {
  in_header = if entry.header.is_settlement() { entry.header.amount.units } else { 0 }
  in_header + debits_to(entry.splits, :review, none)
}

// A line, and where it was traced to. Only a refund, or a fee that names a gift, has an outcome.
pub spec data Posting { line: Line, outcome: Outcome? }

// The lines whose gifts are known when a line is reached, and all the postings before it.
pub spec data Past { known: List<Line> = [], postings: List<Posting> = [] }

pub spec fn Past.then(self, postings: [Posting]) -> Past {
  Past { known: @known, postings: @postings + postings }
}

pub spec fn Past.allows_in_turn(self, postings: [Posting]) -> Bool {
  every at, posting in postings { @then(postings[..at]).allows(posting) }
}

pub spec fn Past.allows(self, posting: Posting) -> Bool {
  match posting.line.item {
    :gift(_) | :reserve(_) | :assigned_fee(_) | :assigned_refund(_) => posting.outcome is none
    :fee(fee) => @allows_fee(fee, posting.outcome)
    :refund(refund) => @allows_refund(refund, posting.outcome)
  }
}

spec fn Past.allows_fee(self, fee: Fee, outcome: Outcome?) -> Bool {
  if fee.gift_id is none { return outcome is none }
  gift = gift_among(@known, fee.gift_id) else return outcome is some(:untraced(:unknown_gift))
  outcome is some(:traced(parts))
    and cents_in(parts) == fee.amount.units
    and is_division(parts, fee.amount, gift.given)
}

spec fn Past.allows_refund(self, refund: Refund, outcome: Outcome?) -> Bool {
  id = refund.gift_id else return outcome is some(:untraced(:unknown_gift))
  gift = gift_among(@known, id) else return outcome is some(:untraced(:unknown_gift))
  refunded = @cents_refunded(id) - refund.amount.units
  if refunded > gift.amount.units { return outcome is some(:untraced(:exceeds_gift)) }

  outcome is some(:traced(parts))
    and cents_in(parts) == -refund.amount.units
    and comes_from(gift, parts)
    and every at, part in parts {
      is_fair_part(gift, at, @given_back(id, at) + part.amount.units, refunded)
    }
}

// Whether a refund has a part for each of the gift's shares and then its cover's, and pays no fund.
pub spec fn comes_from(gift: Gift, parts: [Share]) -> Bool {
  received = gift.given + gift.cover
  parts.size == received.size
    and every at, part in parts { part.fund == received[at].fund and part.amount >= 0 }
}

// Whether one share may have given back `cents`, once the gift's refunds have come to `refunded`.
pub spec fn is_fair_part(gift: Gift, at: Int, cents: Int, refunded: Int) -> Bool {
  from_given = min(refunded, cents_in(gift.given))
  if at < gift.given.size {
    is_part_of(gift.given, at, cents, from_given)
  } else {
    is_part_of(gift.cover, at - gift.given.size, cents, refunded - from_given)
  }
}

spec fn is_part_of(received: [Share], at: Int, cents: Int, refunded: Int) -> Bool {
  whole = cents_in(received)
  received.get(at) is some(share)
    and 0 <= cents <= share.amount.units
    and (whole == 0 or is_within_a_cent(cents, refunded, share.amount.units, whole))
}

pub spec fn Past.cents_refunded(self, gift_id: Str) -> Int {
  @postings.sum(posting => cents_in(posting.refund_of(gift_id)))
}

pub spec fn Past.given_back(self, gift_id: Str, at: Int) -> Int {
  @postings.sum(posting => cents_at(posting.refund_of(gift_id), at))
}

pub spec fn Posting.refund_of(self, gift_id: Str) -> [Share] {
  if @line.item is :refund(refund) and refund.gift_id is some(id) and id == gift_id {
    @traced()
  } else {
    []
  }
}

pub spec fn Posting.traced(self) -> [Share] {
  if @outcome is some(:traced(parts)) { parts } else { [] }
}

pub spec fn cents_at(parts: [Share], at: Int) -> Int { parts.get(at)?.amount.units else 0 }

// Whether a payout with these postings may debit this account and fund with `cents`. That's exact,
// apart from which funds pay the odd cents of the fees that name no gift.
pub spec fn is_due(
  postings: [Posting],
  account: Account,
  fund: Text?,
  cents: Int,
  general_fund: Str,
) -> Bool {
  rest = postings.sum(posting => posting.debit(account, fund)) - cents
  (:fees, some(name)) = (account, fund) else return rest == 0
  fees = common_fees_in(postings)
  gifts = given_in(postings)
  if gifts.is_empty() {
    return rest == if name == general_fund { fees } else { 0 }
  }

  is_within_a_cent(rest, fees, cents_for(gifts, name), cents_in(gifts))
}

pub spec fn Posting.debit(self, account: Account, fund: Text?) -> Int {
  match (@line.item, account, fund) {
    (:gift(gift), :gifts, some(name)) => -cents_for(gift.given, name)
    (:gift(gift), :cover, some(name)) => -cents_for(gift.cover, name)
    (:fee(_), :fees, some(name)) => -cents_for(@traced(), name)
    (:refund(_), :refunds, some(name)) => cents_for(@traced(), name)
    (:assigned_fee(assigned), :fees, some(name)) => -cents_for(assigned.parts, name)
    (:assigned_refund(assigned), :refunds, some(name)) => -cents_for(assigned.parts, name)
    (:reserve(amount), :reserve, none) => -amount.units
    (_, :review, none) if @outcome is some(:untraced(_)) => -@line.amount().units
    else => 0
  }
}

pub spec fn common_fees_in(postings: [Posting]) -> Int {
  postings.sum(posting => if posting.line.item is :fee(fee) and fee.gift_id is none {
    fee.amount.units
  } else {
    0
  })
}

pub spec fn given_in(postings: [Posting]) -> [Share] {
  postings.flat_map(posting => if posting.line.item is :gift(gift) { gift.given } else { [] })
}

pub spec fn untraced_in(postings: [Posting]) -> [Untraced] {
  postings.flat_map(posting => posting.untraced())
}

spec fn Posting.untraced(self) -> [Untraced] {
  if @outcome is some(:untraced(reason)) { [Untraced { line: @line, reason }] } else { [] }
}

// Whether one settlement may have `lines`, given all that was held and settled before it.
pub spec fn may_settle(lines: [Line], held: [HeldLine], settled: [Line]) -> Bool {
  every piece in lines {
    not has_name(settled, piece.name())
      and held.any(each => is_piece_of(each.untraced.line, piece, lines))
  }
}

// Whether `piece` has the name and the sign of `whole`, and with the others comes to exactly that.
spec fn is_piece_of(whole: Line, piece: Line, lines: [Line]) -> Bool {
  piece.name() == whole.name()
    and keeps_sign(piece.amount().units, whole.amount().units)
    and cents_named(lines, piece.name()) == whole.amount().units
}

pub spec fn keeps_sign(piece: Int, whole: Int) -> Bool {
  (piece <= 0 or whole > 0) and (piece >= 0 or whole < 0)
}

pub spec fn has_name(lines: [Line], name: Text) -> Bool { lines.any(line => line.name() == name) }

pub spec fn cents_named(lines: [Line], name: Text) -> Int {
  lines.sum(line => if line.name() == name { line.amount().units } else { 0 })
}

pub spec fn cents_held(lines: [HeldLine]) -> Int {
  lines.sum(each => each.untraced.line.amount().units)
}
