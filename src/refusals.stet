// Explains why a settlement is refused.
import ./payouts { Header, Source }
import ./review { Fault }

// A settlement that doesn't fit what's held.
pub data Refusal { file: Text, reason: Text }

pub fn Refusal.new(settlement: Source, fault: Fault, sources: [Source]) -> Refusal {
  Refusal { file: settlement.file, reason: explain(fault, settlement.payout.header, sources) }
}

// Review sees only the lines that have been held, so it can't say why another wasn't.
fn explain(fault: Fault, settlement: Header, sources: [Source]) -> Text {
  :not_held(name) = fault else return "{fault}"
  source = sources.first_where(
    each => not each.payout.header.is_settlement()
      and each.payout.lines.any(line => line.name() == name)
  ) else return "{fault}: no deposit has it"

  deposit = source.payout.header
  if deposit.date > settlement.date {
    return "{fault}: {deposit.name()} has it, but is dated after the settlement"
  }

  "{fault}: {deposit.name()} posts it to the funds. "
    + "If a late file has brought its gift, README.md says how to put the books right"
}
