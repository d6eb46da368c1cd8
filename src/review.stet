// The lines that have been held for review, and the report of those that are still waiting.
import ./journal { Held }
import ./money

// `has_entry` says whether this run writes the deposit's entry.
pub data HeldLine { deposit_id: Text, held: Held, has_entry: Bool }

pub fn HeldLine.description(self) -> Text {
  "deposit {@deposit_id}: {@held.line.amount()} held for review: {@held.description()}"
}

pub fn report(waiting: [HeldLine]) -> Text {
  var text = ""
  for each in waiting { text.add("{each.description()}\n") }

  // Each deposit's total fits in a Money, but that of several may not.
  total = waiting.sum(each => i128(each.held.line.amount().units))
  text + "total: {money.format_cents(total)}\n"
}
