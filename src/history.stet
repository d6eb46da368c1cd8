// Replays payouts in order, so that each refund meets its gift as earlier refunds left it.
import time
import ./copies { covers, deposited_in }
import ./gift_register { GiftRegister }
import ./journal { Account, Entry, Held, debits_to }
import ./payouts { Line, Payout, assigned_refunds }
import ./posting
import ./refusals { Refusal }
import ./review { Fault, HeldLine, Review }
import ./rules { Past, Posting, cents_held, has_name }
import ./shares

part proofs/history

// A payout that gets no entry is only there for its gifts and refunds.
pub data Source { file: Text, payout: Payout, gets_entry: Bool }

// The deposits and settlements of one run, in the journal's order.
pub type History { pub readonly sources: List<Source> }
  // No deposit or settlement is there twice, and nor is a deposit's line.
  claim @sources.all_distinct(source => source.payout.header.id)
  claim deposited_in(@sources).all_distinct(line => line.name())
  claim are_by_date(@sources)

pub spec fn lines_in(sources: [Source]) -> [Line] {
  sources.flat_map(source => source.payout.lines)
}

spec fn are_by_date(sources: [Source]) -> Bool {
  every at, source in sources {
    every earlier in sources[..at] { earlier.payout.header.date <= source.payout.header.date }
  }
}

pub fn History.new(take sources: List<Source>) -> History {
  // No payout is lost or made up, and just those that were asked for get an entry.
  claim if succeeds {
    covers(result.sources, sources) and covers(sources, result.sources)
  }

  var ordered = copies.one_for_each_id(sources)
  ordered.sort_by(source => source.payout.header.sort_key())
  copies.refuse_repeated_lines(ordered)
  History { sources: ordered }
}

// What became of each line of each payout.
pub spec data Replay { payouts: List<Posted> }
pub spec data Posted { source: Source, postings: List<Posting> }

// `waiting` has the held lines that no file settles, in the journal's order.
pub data Books { entries: List<Entry>, waiting: List<HeldLine> }

pub fn History.books(self, general_fund: Str) -> Books {
  // Only a settlement can be refused.
  claim succeeds or @sources.any(source => source.payout.header.is_settlement())

  // Every line is posted once, by the rules, and each entry is what its payout's postings come to.
  // A held line is either settled once and in full, or is still waiting.
  claim fails or any replay: Replay { @comes_to(result, replay.payouts, general_fund) }

  // Whatever those rules say, the review account has just what's waiting.
  claim if succeeds and @is_posted_whole() {
    in_review(result.entries) + cents_held(result.waiting) == 0
  }

  // Nor do the books ever have a fund give back more than it has received,
  // apart from the refunds that a settlement assigns to it.
  claim if succeeds and @is_posted_whole() {
    every fund: Text {
      kept_by(result.entries, fund)
          + @sources.sum(source => assigned_refunds(source.payout.lines, fund))
        >= 0
    }
  }

  // No fund is made up: each is the general fund, or is spelled just as a line has it.
  claim fails or every fund: Text {
    if result.entries.any(entry => entry.has_fund(fund)) {
      fund == general_fund or payouts.name_fund(lines_in(@sources), fund)
    }
  }

  // An entry has gifts or covers only for the funds that its own payout gives to.
  claim fails or every entry in result.entries {
    @sources.any(source => has_only_gifts_of(entry, source.payout))
  }

  var register = GiftRegister(), review = Review(@settled_names()), wanted = List<Entry>()

  // The proof keeps what the code doesn't: each posting so far, by itself and by its payout.
  spec var past = Past {}
  spec var posted: List<Posted> = []
  spec to_settle = review.to_settle
  days = @sources.chunks_by(source => source.payout.header.date)
  for done, day in days {
    invariant register.reflects(past) and past.postings == postings_in(posted)
    invariant past.known == lines_in(joined(days[..done]))
    invariant posted.map(each => each.source) == joined(days[..done])
    invariant @allows(posted) and are_entries_for(wanted, posted, general_fund)
    invariant @is_backed(wanted, posted, register, [])
    invariant is_reviewed(posted, review) and identical(review.to_settle, to_settle)

    // Nothing says which of a day's deposits came first, so each may refund another's gifts.
    for at, source in day {
      invariant register.reflects(past) and past.postings == postings_in(posted)
      invariant past.known == lines_in(joined(days[..done])) + lines_in(day[..at])
      invariant @is_backed(wanted, posted, register, day[..at])

      register.add_gifts(source.payout)
      proof payouts.gift_among_joined(past.known, source.payout.lines)
      spec past = Past { ..past, known: past.known + source.payout.lines }
    }

    prove past.known == lines_in(joined(days[..=done]))
    for at, source in day {
      invariant register.reflects(past) and past.postings == postings_in(posted)
      invariant past.known == lines_in(joined(days[..=done]))
      invariant posted.map(each => each.source) == joined(days[..done]) + day[..at]
      invariant @allows(posted) and are_entries_for(wanted, posted, general_fund)
      invariant @is_backed(wanted, posted, register, day[at..])
      invariant is_reviewed(posted, review) and identical(review.to_settle, to_settle)

      proof days_so_far_are_known(@sources, done, at)
      allocation = posting.allocate(source.payout, edit register, general_fund, proof_only(past))
      spec before = review
      source.update_review(edit review, allocation.held) catch fault {
        fail Refusal(source, fault, @sources)
      }

      if source.gets_entry { wanted.push(Entry(source.payout.header, allocation)) }
      spec past = past.then(allocation.postings)
      spec next = Posted { source, postings: allocation.postings }
      proof review_keeps_up(posted, before, next, review)
      spec posted = posted + [next]
    }
  }

  prove posted.map(each => each.source) == @sources
  proof if @is_posted_whole() { review_account_has_the_rest(wanted, posted, general_fund) }
  prove every fund: Text {
    if fund != general_fund and not payouts.name_fund(lines_in(@sources), fund) {
      every at in 0..wanted.size { not wanted[at].has_fund(fund) }
    }
  } by {
    unnamed_fund_has_no_line(self, wanted, posted, general_fund, fund)
  }

  proof entries_have_only_their_gifts(self, wanted, posted, general_fund)
  prove settled_in(posted) == @sources.flat_map(source => source.settled_lines())
  books = Books { entries: wanted, waiting: review.into_waiting() }
  proof replay_is_a_witness(self, books, Replay { payouts: posted }, general_fund)
  books
}

fn History.settled_names(self) -> Set<Text> {
  claim every name: Text {
    result.has(name) == has_name(@sources.flat_map(source => source.settled_lines()), name)
  }

  var names = Set<Text>()
  for source in @sources {
    if source.payout.header.is_settlement() {
      names.extend(source.payout.lines.map(line => line.name()))
    }
  }

  names
}

// A deposit holds the lines that it can't trace, and a settlement is refused for them.
fn Source.update_review(self, edit review: Review, untraced: [Held]) fails Fault {
  claim succeeds or @payout.header.is_settlement()
  claim if succeeds { @leads_to(old review, untraced, review) }
  claim identical(review.to_settle, old review.to_settle)

  if @payout.header.is_settlement() {
    review.settle(@payout)
    if untraced is [first, ..] { fail Fault.untraced(first) }
  } else {
    for held in untraced {
      review.hold(HeldLine { deposit_id: @payout.header.id, held, has_entry: @gets_entry })
    }
  }
}

spec fn History.is_posted_whole(self) -> Bool { @sources.all(source => source.gets_entry) }

// The cents that a fund has from gifts and covers, less refunds.
spec fn kept_by(entries: [Entry], fund: Text) -> Int {
  entries.sum(
    entry => -debits_to(entry.splits, :gifts, fund)
      - debits_to(entry.splits, :cover, fund)
      - debits_to(entry.splits, :refunds, fund)
  )
}

pub spec fn has_only_gifts_of(entry: Entry, payout: Payout) -> Bool {
  entry.header == payout.header and every fund: Text {
    if entry.has_gifts_for(fund) { payouts.give_to(payout.lines, fund) }
  }
}

// The cents that these entries debit to the review account.
spec fn in_review(entries: [Entry]) -> Int { entries.sum(entry => review_debit(entry)) }

spec fn review_debit(entry: Entry) -> Int {
  in_header = if entry.header.is_settlement() { entry.header.amount.units } else { 0 }
  in_header + debits_to(entry.splits, :review, none)
}

spec fn History.comes_to(self, books: Books, posted: [Posted], general_fund: Str) -> Bool {
  opaque
  posted.map(each => each.source) == @sources
    and @allows(posted)
    and are_entries_for(books.entries, posted, general_fund)
    and are_settled_in_turn(posted)
    and books.waiting == waiting_after(posted)
}

// Each line meets the gifts up to its header's date, as all the postings before it left them.
spec fn History.allows(self, posted: [Posted]) -> Bool {
  every at, each in posted {
    known = lines_in(up_to(@sources, each.source.payout.header.date))
    each.postings.map(made => made.line) == each.source.payout.lines
      and Past { known, postings: postings_in(posted[..at]) }.allows_in_turn(each.postings)
  }
}

// A settlement holds nothing itself, and settles only what was held before it and not yet settled.
spec fn are_settled_in_turn(posted: [Posted]) -> Bool {
  every at, each in posted {
    not each.source.payout.header.is_settlement()
      or (rules.held_in(each.postings).is_empty()
        and rules.may_settle(
          each.source.payout.lines,
          held_lines_in(posted[..at]),
          settled_in(posted[..at]),
        ))
  }
}

spec fn waiting_after(posted: [Posted]) -> [HeldLine] {
  held_lines_in(posted).filter(each => not has_name(settled_in(posted), each.held.line.name()))
}

spec fn held_lines_in(posted: [Posted]) -> [HeldLine] {
  posted.flat_map(each => each.source.held_lines(rules.held_in(each.postings)))
}

spec fn Source.held_lines(self, lines: [Held]) -> [HeldLine] {
  lines.map(held => HeldLine { deposit_id: @payout.header.id, held, has_entry: @gets_entry })
}

spec fn settled_in(posted: [Posted]) -> [Line] {
  posted.flat_map(each => each.source.settled_lines())
}

spec fn Source.settled_lines(self) -> [Line] {
  if @payout.header.is_settlement() { @payout.lines } else { [] }
}

spec fn up_to(sources: [Source], date: time.Date) -> [Source] {
  sources.filter(source => source.payout.header.date <= date)
}

spec fn postings_in(posted: [Posted]) -> [Posting] { posted.flat_map(each => each.postings) }

spec fn are_entries_for(entries: [Entry], posted: [Posted], general_fund: Str) -> Bool {
  wanted = posted.filter(each => each.source.gets_entry)
  entries.size == wanted.size
    and every at, entry in entries { is_entry_for(entry, wanted[at], general_fund) }
}

spec fn is_entry_for(entry: Entry, posted: Posted, general_fund: Str) -> Bool {
  entry.header == posted.source.payout.header
    and entry.held == rules.held_in(posted.postings)
    and every account: Account {
      every fund: Text? {
        rules.is_due(
          posted.postings,
          account,
          fund,
          debits_to(entry.splits, account, fund),
          general_fund,
        )
      }
    }
}
