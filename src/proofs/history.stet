part of history

spec fn joined(days: [List<Source>]) -> [Source] { days.flat_map(day => day) }

spec fn days_in(sources: [Source]) -> [List<Source>] {
  sources.chunks_by(source => source.payout.header.date)
}

proof fn first_day_is_known(first: [Source], rest: [Source], date: time.Date) {
  require every source in first { source.payout.header.date <= date }
  claim up_to(first + rest, date) == first + up_to(rest, date)
}

// A day and those before it have just the payouts up to its date.
proof fn days_so_far_are_known(sources: [Source], day: Int, at: Int) {
  require are_by_date(sources)
    and 0 <= day < days_in(sources).size
    and 0 <= at < days_in(sources)[day].size
  decreases day
  claim sources[0].payout.header.date <= days_in(sources)[day][at].payout.header.date
  claim up_to(sources, days_in(sources)[day][at].payout.header.date)
    == joined(days_in(sources)[..=day])

  first = days_in(sources)[0]
  rest = sources[first.size..]
  first_date = sources[0].payout.header.date
  prove sources == first + rest and days_in(sources) == [first] + days_in(rest)
  prove every source in first { source.payout.header.date == first_date }
  prove every source in rest { source.payout.header.date > first_date }
  if day > 0 {
    days_so_far_are_known(rest, day - 1, at)
    prove joined(days_in(sources)[..=day]) == first + joined(days_in(rest)[..day])
  } else {
    prove up_to(rest, first_date).size == 0
  }

  first_day_is_known(first, rest, days_in(sources)[day][at].payout.header.date)
}

proof fn replay_is_a_witness(history: History, books: Books, witness: Replay, general_fund: Str) {
  require comes_to(history.sources, books, witness.payouts, general_fund)
  claim any replay: Replay {
    comes_to(history.sources, books, replay.payouts, general_fund)
  }
}

// Whether `review` has seen just these payouts.
spec fn is_reviewed(replayed: [Replayed], review: Review) -> Bool {
  opaque
  review.held == held_lines_in(replayed)
    and review.settled == settled_in(replayed)
    and are_settled_in_turn(replayed)
}

// Whether this payout, with the lines that it couldn't trace, turns `before` into `after`.
spec fn leads_to(source: Source, before: Review, untraced: [Untraced], after: Review) -> Bool {
  after.held == before.held + held_lines(source, untraced)
    and after.settled == before.settled + settled_lines(source)
    and (not source.payout.header.is_settlement()
      or (untraced.is_empty()
        and rules.may_settle(source.payout.lines, before.held, before.settled)))
}

proof fn review_keeps_up(replayed: [Replayed], before: Review, next: Replayed, after: Review) {
  require is_reviewed(replayed, before)
  require leads_to(next.source, before, rules.untraced_in(next.postings), after)
  claim is_reviewed(replayed + [next], after)
}

proof fn review_account_has_the_rest(entries: [Entry], replayed: [Replayed], general_fund: Str) {
  require are_entries_for(entries, replayed, general_fund)
    and replayed.all(each => each.source.gets_entry)
  claim in_review(entries) + cents_held(held_lines_in(replayed))
    == settled_in(replayed).sum(line => line.amount().units)

  prove replayed.filter(each => each.source.gets_entry) == replayed
  prove every at in 0..replayed.size {
    review_debit(entries[at]) == settled_less_held(replayed[at])
  } by {
    entry_holds_or_settles(entries[at], replayed[at], general_fund)
  }

  payouts_add_up(replayed)
}

spec fn settled_less_held(replayed: Replayed) -> Int {
  settled_lines(replayed.source).sum(line => line.amount().units)
    - cents_held(held_lines(replayed.source, rules.untraced_in(replayed.postings)))
}

proof fn entry_holds_or_settles(entry: Entry, replayed: Replayed, general_fund: Str) {
  require is_entry_for(entry, replayed, general_fund)
  claim review_debit(entry) == settled_less_held(replayed)

  only_untraced_lines_are_in_review(replayed.postings)
}

proof fn only_untraced_lines_are_in_review(postings: [Posting]) {
  claim postings.sum(posting => posting.debit(:review, none))
    == -rules.untraced_in(postings).sum(each => each.line.amount().units)

  if postings.last() is some(last) {
    earlier = postings[..postings.size - 1]
    only_untraced_lines_are_in_review(earlier)
  }
}

proof fn payouts_add_up(replayed: [Replayed]) {
  claim replayed.sum(each => settled_less_held(each))
    == settled_in(replayed).sum(line => line.amount().units) - cents_held(held_lines_in(replayed))

  if replayed.last() is some(last) {
    earlier = replayed[..replayed.size - 1]
    payouts_add_up(earlier)
  }
}

// Whether the register has just what the entries leave each fund, and the gifts of the payouts that
// are still `to_replay`. An assigned refund takes nothing from it.
spec fn History.is_backed(
  self,
  entries: [Entry],
  replayed: [Replayed],
  register: GiftRegister,
  to_replay: [Source],
) -> Bool {
  not all_get_entries(@sources) or every fund: Text {
    register.left_in(fund)
      == kept_by(entries, fund)
        + replayed.sum(each => assigned_refunds(each.source.payout.lines, fund))
        + to_replay.sum(source => source.payout.received_by(fund))
  }
}

proof fn unnamed_fund_has_no_line(
  history: History,
  entries: [Entry],
  replayed: [Replayed],
  general_fund: Str,
  fund: Text,
) {
  require replayed.map(each => each.source) == history.sources
  require are_traced_in_turn(history.sources, replayed)
    and are_entries_for(entries, replayed, general_fund)
  claim if fund != general_fund and not payouts.name_fund(lines_in(history.sources), fund) {
    every entry in entries { not entry.has_fund(fund) }
  }

  if fund != general_fund and not payouts.name_fund(lines_in(history.sources), fund) {
    prove every source in history.sources { not payouts.name_fund(source.payout.lines, fund) }
    prove every at in 0..replayed.size { pass_over(replayed[at].postings, fund) } by {
      known = lines_in(up_to(history.sources, replayed[at].source.payout.header.date))
      unnamed_fund_is_unknown(history.sources, replayed[at].source.payout.header.date, fund)
      unnamed_fund_is_passed_over(
        Past { known, postings: postings_in(replayed[..at]) },
        replayed[at].postings,
        fund,
      )
    }

    with_entries = replayed.filter(each => each.source.gets_entry)
    prove every at in 0..entries.size { not entries[at].has_fund(fund) } by {
      passed_over_fund_has_no_line(entries[at], with_entries[at], general_fund, fund)
    }
  }
}

proof fn unnamed_fund_is_unknown(sources: [Source], date: time.Date, fund: Text) {
  require every source in sources { not payouts.name_fund(source.payout.lines, fund) }
  claim not payouts.name_fund(lines_in(up_to(sources, date)), fund)
}

proof fn passed_over_fund_has_no_line(
  entry: Entry,
  replayed: Replayed,
  general_fund: Str,
  fund: Text,
) {
  require is_entry_for(entry, replayed, general_fund)
  require fund != general_fund and pass_over(replayed.postings, fund)
  claim not entry.has_fund(fund)

  prove every account: Account { debits_to(entry.splits, account, fund) == 0 }
}

// Whether these postings have nothing for the fund, and give it no part in the common fees.
spec fn pass_over(postings: [Posting], fund: Text) -> Bool {
  shares.cents_for(rules.given_in(postings), fund) == 0
    and every account: Account { postings.sum(posting => posting.debit(account, fund)) == 0 }
}

proof fn unnamed_fund_is_passed_over(past: Past, postings: [Posting], fund: Text) {
  require past.allows_in_turn(postings) and not payouts.name_fund(past.known, fund)
  require not payouts.name_fund(postings.map(posting => posting.line), fund)
  claim pass_over(postings, fund)

  prove every at in 0..postings.size {
    every account: Account { postings[at].debit(account, fund) == 0 }
  } by {
    unnamed_fund_is_not_debited(past.then(postings[..at]), postings[at], fund)
  }
}

proof fn unnamed_fund_is_not_debited(past: Past, posting: Posting, fund: Text) {
  require past.allows(posting) and not payouts.name_fund(past.known, fund)
  require not payouts.name_fund([posting.line], fund)
  claim every account: Account { posting.debit(account, fund) == 0 }
}

proof fn entries_have_only_their_gifts(
  history: History,
  entries: [Entry],
  replayed: [Replayed],
  general_fund: Str,
) {
  require replayed.map(each => each.source) == history.sources
  require are_traced_in_turn(history.sources, replayed)
    and are_entries_for(entries, replayed, general_fund)
  claim every entry in entries {
    history.sources.any(source => has_only_gifts_of(entry, source.payout))
  }

  with_entries = replayed.filter(each => each.source.gets_entry)

  prove every at in 0..entries.size {
    has_only_gifts_of(entries[at], with_entries[at].source.payout)
  } by {
    entry_has_only_its_gifts(entries[at], with_entries[at], general_fund)
  }
}

proof fn entry_has_only_its_gifts(entry: Entry, replayed: Replayed, general_fund: Str) {
  require is_entry_for(entry, replayed, general_fund)
  require replayed.postings.map(made => made.line) == replayed.source.payout.lines
  claim has_only_gifts_of(entry, replayed.source.payout)

  prove every fund: Text {
    if not payouts.give_to(replayed.source.payout.lines, fund) { not entry.has_gifts_for(fund) }
  } by {
    prove every made in replayed.postings { not payouts.give_to([made.line], fund) }
    prove every made in replayed.postings {
      made.debit(:gifts, fund) == 0 and made.debit(:cover, fund) == 0
    }
  }
}
