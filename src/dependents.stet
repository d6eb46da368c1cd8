// Works out the warnings to post an entry again, for when a file turns up late.
import ./history { History }
import ./payouts { Header, Line, Payout, Source }

// A payout that gets no entry, though what becomes of `line` depends on one that does.
// `depends_on` is that one's id.
pub data Dependent { header: Header, line: Line, depends_on: Text }

// Nothing is remembered between runs, so only the user knows whether its entry has been written.
pub fn Dependent.warning(self) -> Text {
  "{@header.name()}: {@line.description()} depends on {@depends_on}. "
    + "If it was posted without {@depends_on}'s file, post {@header.id} again and replace its entry"
}

// A fee depends on its gift, and a refund on its gift and that gift's refunds before it. So these
// payouts' entries are out of date if they were written before that other file arrived. Any file
// that gets an entry may be the late one, so a payout is listed once for each that it depends on.
pub fn find(history: History) -> List<Dependent> {
  sources = history.sources
  last = sources.find_last_where(source => not source.gets_entry) else return []
  given_in = positions_of_gifts_with_entries(sources)
  var refunded_in = Map<Text, List<Size>>(), found = List<Dependent>()
  for at, source in sources[..=last] {
    if not source.gets_entry {
      found.append(dependencies_of(sources, source.payout, given_in, refunded_in))
      continue
    }

    for line in source.payout.lines {
      if line.item is :refund(refund) and refund.gift_id is some(gift_id) {
        edit positions = refunded_in.get_or_insert(gift_id, [])
        if positions.last() != at { positions.push(at) }
      }
    }
  }

  found
}

// The maps give, by a gift's id, the positions of the payouts with entries that have it or have
// refunded it so far.
fn dependencies_of(
  sources: [Source],
  payout: Payout,
  given_in: Map<Text, Size>,
  refunded_in: Map<Text, List<Size>>,
) -> List<Dependent> {
  var first_lines = Map<Size, read Line>(), refunded = Set<Text>()
  for line in payout.lines {
    gift_id = line.gift_id() else continue
    if given_in.get(gift_id) is some(at) and sources[at].payout.header.date <= payout.header.date {
      _ = first_lines.get_or_insert(at, line)
    }

    // Further refunds of one gift would only go through the same payouts again.
    if line.item is :refund(_)
        and refunded_in.get(gift_id) is some(positions)
        and refunded.add(gift_id) {
      for at in positions { _ = first_lines.get_or_insert(at, line) }
    }
  }

  first_lines.keys().sorted().map(at => Dependent {
    header: payout.header,
    line: first_lines[at],
    depends_on: sources[at].payout.header.id,
  })
}

// The keys are the gifts' ids.
fn positions_of_gifts_with_entries(sources: [Source]) -> Map<Text, Size> {
  var positions = Map<Text, Size>()
  for at, source in sources {
    if not source.gets_entry { continue }
    for line in source.payout.lines {
      if line.item is :gift(_) { positions[line.id] = at }
    }
  }

  positions
}
