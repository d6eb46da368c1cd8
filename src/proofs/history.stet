part of history

spec fn joined(days: [List<Source>]) -> [Source] { days.flat_map(day => day) }

spec fn days_in(sources: [Source]) -> [List<Source>] {
  sources.chunks_by(source => source.payout.deposit.date)
}

proof fn first_day_is_known(first: [Source], rest: [Source], date: time.Date) {
  require every source in first { source.payout.deposit.date <= date }
  claim up_to(first + rest, date) == first + up_to(rest, date)
}

// A day and those before it have just the payouts up to its date.
proof fn days_so_far_are_known(sources: [Source], day: Int, at: Int) {
  require are_by_date(sources)
    and 0 <= day < days_in(sources).size
    and 0 <= at < days_in(sources)[day].size
  decreases day
  claim sources[0].payout.deposit.date <= days_in(sources)[day][at].payout.deposit.date
  claim up_to(sources, days_in(sources)[day][at].payout.deposit.date)
    == joined(days_in(sources)[..=day])

  first = days_in(sources)[0]
  rest = sources[first.size..]
  first_date = sources[0].payout.deposit.date
  prove sources == first + rest and days_in(sources) == [first] + days_in(rest)
  prove every source in first { source.payout.deposit.date == first_date }
  prove every source in rest { source.payout.deposit.date > first_date }
  if day > 0 {
    days_so_far_are_known(rest, day - 1, at)
    prove joined(days_in(sources)[..=day]) == first + joined(days_in(rest)[..day])
  } else {
    prove up_to(rest, first_date).size == 0
  }

  first_day_is_known(first, rest, days_in(sources)[day][at].payout.deposit.date)
}

proof fn replay_is_a_witness(
  history: History,
  entries: [Entry],
  witness: Replay,
  general_fund: Str,
) {
  require witness.payouts.map(each => each.source) == history.sources
  require history.allows(witness.payouts)
    and are_entries_for(entries, witness.payouts, general_fund)
  claim any replay: Replay {
    replay.payouts.map(each => each.source) == history.sources
      and history.allows(replay.payouts)
      and are_entries_for(entries, replay.payouts, general_fund)
  }
}

// Whether the register has just what the entries leave each fund, and the gifts that are `waiting`.
spec fn History.is_backed(
  self,
  entries: [Entry],
  register: GiftRegister,
  waiting: [Source],
) -> Bool {
  not @is_posted_whole() or every fund: Text {
    register.left_in(fund)
      == kept_by(entries, fund) + waiting.sum(source => source.payout.received_by(fund))
  }
}
