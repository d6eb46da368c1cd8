// Replays payouts in order, so that each refund meets its gift as earlier refunds left it.
import time
import ./copies { covers, deposited_in }
import ./gift_register { GiftRegister }
import ./journal { Account, Entry, Untraced, debits_to }
import ./payouts { Line, Source, assigned_refunds }
import ./posting
import ./refusals { Refusal }
import ./review { Fault, HeldLine, Review }
import ./rules {
  Past, Posting, Replay, Replayed, all_get_entries, are_entries_for, are_settled_in_turn,
  are_traced_in_turn, cents_held, comes_to, has_name, has_only_gifts_of, held_lines, held_lines_in,
  in_review, is_entry_for, kept_by, lines_in, postings_in, review_debit, settled_in, settled_lines,
  up_to,
}
import ./shares

part proofs/history

// The deposits and settlements of one run, in the journal's order.
pub type History { pub readonly sources: List<Source> }
  // No deposit or settlement is there twice, and nor is a deposit's line.
  claim @sources.all_distinct(source => source.payout.header.id)
  claim deposited_in(@sources).all_distinct(line => line.name())
  claim are_by_date(@sources)

spec fn are_by_date(sources: [Source]) -> Bool {
  every at, source in sources {
    every earlier in sources[..at] { earlier.payout.header.date <= source.payout.header.date }
  }
}

pub fn History.new(take sources: List<Source>) -> History {
  // No payout is lost or made up, and just those that were asked for get an entry.
  claim if succeeds {
    covers(result.sources, sources) and covers(sources, result.sources)
  }

  var ordered = copies.one_for_each_id(sources)
  ordered.sort_by(source => source.payout.header.sort_key())
  copies.refuse_repeated_lines(ordered)
  History { sources: ordered }
}

// `waiting` has the held lines that no file settles, in the journal's order.
pub data Books { entries: List<Entry>, waiting: List<HeldLine> }

pub fn History.books(self, general_fund: Str) -> Books {
  // Only a settlement can be refused.
  claim succeeds or @sources.any(source => source.payout.header.is_settlement())

  // Every line has one posting, by the rules, and each entry is what its payout's postings come to.
  // A held line is either settled once and in full, or is still waiting.
  claim fails or any replay: Replay { comes_to(@sources, result, replay.payouts, general_fund) }

  // Whatever those rules say, the review account has just what's waiting.
  claim if succeeds and all_get_entries(@sources) {
    in_review(result.entries) + cents_held(result.waiting) == 0
  }

  // Nor do the books ever have a fund give back more than it has received,
  // apart from the refunds that a settlement assigns to it.
  claim if succeeds and all_get_entries(@sources) {
    every fund: Text {
      kept_by(result.entries, fund)
          + @sources.sum(source => assigned_refunds(source.payout.lines, fund))
        >= 0
    }
  }

  // No fund is made up: each is the general fund, or is spelled just as a line has it.
  claim fails or every fund: Text {
    if result.entries.any(entry => entry.has_fund(fund)) {
      fund == general_fund or payouts.name_fund(lines_in(@sources), fund)
    }
  }

  // An entry has gifts or covers only for the funds that its own payout gives to.
  claim fails or every entry in result.entries {
    @sources.any(source => has_only_gifts_of(entry, source.payout))
  }

  var register = GiftRegister(), review = Review(@settled_names()), entries = List<Entry>()

  // The proof keeps what the code doesn't: each posting so far, by itself and by its payout.
  spec var past = Past {}
  spec var replayed: List<Replayed> = []
  spec to_settle = review.to_settle
  days = @sources.chunks_by(source => source.payout.header.date)
  for done, day in days {
    invariant register.reflects(past) and past.postings == postings_in(replayed)
    invariant past.known == lines_in(joined(days[..done]))
    invariant replayed.map(each => each.source) == joined(days[..done])
    invariant are_traced_in_turn(@sources, replayed)
      and are_entries_for(entries, replayed, general_fund)
    invariant @is_backed(entries, replayed, register, [])
    invariant is_reviewed(replayed, review) and identical(review.to_settle, to_settle)

    // Nothing says which of a day's deposits came first, so each may refund another's gifts.
    for at, source in day {
      invariant register.reflects(past) and past.postings == postings_in(replayed)
      invariant past.known == lines_in(joined(days[..done])) + lines_in(day[..at])
      invariant @is_backed(entries, replayed, register, day[..at])

      register.add_gifts(source.payout)
      proof payouts.gift_among_joined(past.known, source.payout.lines)
      spec past = Past { ..past, known: past.known + source.payout.lines }
    }

    prove past.known == lines_in(joined(days[..=done]))
    for at, source in day {
      invariant register.reflects(past) and past.postings == postings_in(replayed)
      invariant past.known == lines_in(joined(days[..=done]))
      invariant replayed.map(each => each.source) == joined(days[..done]) + day[..at]
      invariant are_traced_in_turn(@sources, replayed)
        and are_entries_for(entries, replayed, general_fund)
      invariant @is_backed(entries, replayed, register, day[at..])
      invariant is_reviewed(replayed, review) and identical(review.to_settle, to_settle)

      proof days_so_far_are_known(@sources, done, at)
      allocation = posting.allocate(source.payout, edit register, general_fund, proof_only(past))
      spec before = review
      update_review(edit review, source, allocation.untraced) catch fault {
        fail Refusal(source, fault, @sources)
      }

      if source.gets_entry { entries.push(Entry(source.payout.header, allocation)) }
      spec past = past.then(allocation.postings)
      spec next = Replayed { source, postings: allocation.postings }
      proof review_keeps_up(replayed, before, next, review)
      spec replayed = replayed + [next]
    }
  }

  prove replayed.map(each => each.source) == @sources
  proof if all_get_entries(@sources) {
    review_account_has_the_rest(entries, replayed, general_fund)
  }

  prove every fund: Text {
    if fund != general_fund and not payouts.name_fund(lines_in(@sources), fund) {
      every at in 0..entries.size { not entries[at].has_fund(fund) }
    }
  } by {
    unnamed_fund_has_no_line(self, entries, replayed, general_fund, fund)
  }

  proof entries_have_only_their_gifts(self, entries, replayed, general_fund)
  prove settled_in(replayed) == @sources.flat_map(source => settled_lines(source))
  books = Books { entries, waiting: review.into_waiting() }
  proof replay_is_a_witness(self, books, Replay { payouts: replayed }, general_fund)
  books
}

fn History.settled_names(self) -> Set<Text> {
  claim every name: Text {
    result.has(name) == has_name(@sources.flat_map(source => settled_lines(source)), name)
  }

  var names = Set<Text>()
  for source in @sources {
    if source.payout.header.is_settlement() {
      names.extend(source.payout.lines.map(line => line.name()))
    }
  }

  names
}

// A deposit holds the lines that it can't trace, and a settlement is refused for them.
fn update_review(edit review: Review, source: Source, untraced: [Untraced]) fails Fault {
  claim succeeds or source.payout.header.is_settlement()
  claim if succeeds { leads_to(source, old review, untraced, review) }
  claim identical(review.to_settle, old review.to_settle)

  if source.payout.header.is_settlement() {
    review.settle(source.payout)
    if untraced is [first, ..] { fail Fault.untraced(first) }
  } else {
    for each in untraced {
      review.hold(HeldLine {
        deposit_id: source.payout.header.id,
        untraced: each,
        gets_entry: source.gets_entry,
      })
    }
  }
}
