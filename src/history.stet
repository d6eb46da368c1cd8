// Replays payouts in order, so that each refund meets its gift as earlier refunds left it.
import ./gift_register { GiftRegister }
import ./journal { Entry }
import ./payouts { Payout }
import ./posting

// A payout that gets no entry is only there for its gifts and refunds.
pub data Source { file: Text, payout: Payout, gets_entry: Bool }

pub type Conflict =
  | changed_deposit(id: Text, first_file: Text, second_file: Text)
  | repeated_line(line: Text, first_file: Text, second_file: Text)

pub Conflict is Shown {
  fn text(self) -> Text {
    match self {
      :changed_deposit(id, first, second) =>
        "{second}: deposit {id} differs from the one in {first}"
      :repeated_line(line, first, second) => "{second}: {line} is already in {first}"
    }
  }
}

// Returns the entries by date, and within a day by the deposit's id.
pub fn entries(take sources: List<Source>, general_fund: Str) -> List<Entry> {
  var ordered = one_for_each_deposit(sources)
  ordered.sort_by(source => (source.payout.deposit.date, source.payout.deposit.id[..]))
  refuse_repeated_lines(ordered)

  var register = GiftRegister(), wanted = List<Entry>()
  for day in ordered.chunks_by(source => source.payout.deposit.date) {
    // Nothing says which of a day's deposits came first, so each may refund another's gifts.
    for source in day { register.add_gifts(source.payout) }
    for source in day {
      allocation = posting.allocate(source.payout, edit register, general_fund)
      if source.gets_entry { wanted.push(Entry(source.payout.deposit, allocation)) }
    }
  }

  wanted
}

// A folder of earlier files may well hold the new one too, or a second download of an old one.
fn one_for_each_deposit(take sources: List<Source>) -> List<Source> {
  var kept = List<Source>(), positions = Map<Text, Size>()
  for source in take sources {
    id = source.payout.deposit.id
    if positions.get(id) is some(at) {
      edit first = kept[at]
      if first.payout != source.payout {
        fail Conflict.changed_deposit(id, first.file, source.file)
      }

      if source.gets_entry { first.gets_entry = true }
    } else {
      positions[id] = kept.size
      kept.push(source)
    }
  }

  kept
}

fn refuse_repeated_lines(sources: [Source]) {
  var files = Map<Text, Str>()
  for source in sources {
    for line in source.payout.lines {
      name = line.name()
      if files.get(name) is some(first) { fail Conflict.repeated_line(name, first, source.file) }
      files[name] = source.file
    }
  }
}
