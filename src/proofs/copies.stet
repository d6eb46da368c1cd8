part of copies

proof fn repeated_name_is_not_distinct(sources: [Source], done: Int, at: Int) {
  require 0 <= done < sources.size and not sources[done].payout.header.is_settlement()
  require 0 <= at < sources[done].payout.lines.size
  require (deposited_in(sources[..done]) + sources[done].payout.lines[..at])
    .map(each => each.name())
    .has(sources[done].payout.lines[at].name())
  claim not deposited_in(sources).all_distinct(line => line.name())

  lines = sources[done].payout.lines
  earlier = deposited_in(sources[..done]) + lines[..at]
  later = lines[at + 1..] + deposited_in(sources[done + 1..])
  prove sources == sources[..done] + [sources[done]] + sources[done + 1..]
  prove deposited_in(sources) == earlier + [lines[at]] + later
}
