// Keeps anything from counting twice: weeds out copies of a payout, and finds files that conflict.
import ./payouts { Line, Source }

part proofs/copies

pub type Conflict =
  | changed_deposit(id: Text, first_file: Text, second_file: Text)
  | changed_settlement(id: Text, first_file: Text, second_file: Text)
  | shared_id(id: Text, deposit_file: Text, settlement_file: Text)
  | repeated_line(line: Text, first_file: Text, second_file: Text)

pub Conflict is Shown {
  fn text(self) -> Text {
    match self {
      :changed_deposit(id, first, second) =>
        "{second}: deposit {id} differs from the one in {first}"
      :changed_settlement(id, first, second) =>
        "{second}: settlement {id} differs from the one in {first}"
      :shared_id(id, deposit, settlement) =>
        "{settlement}: settlement {id} has the id of the deposit in {deposit}"
      :repeated_line(line, first, second) => "{second}: {line} is already in {first}"
    }
  }
}

// A folder of earlier files may well hold the new one too, or a second download of an old one.
pub fn one_for_each_id(take sources: List<Source>) -> List<Source> {
  claim if succeeds { result.all_distinct(source => source.payout.header.id) }
  claim if succeeds { covers(result, sources) and covers(sources, result) }

  var kept = List<Source>(), positions = Map<Text, Size>()
  for source in take sources {
    invariant every i, each in kept { positions.get(each.payout.header.id) == i }

    id = source.payout.header.id
    if positions.get(id) is some(at) {
      edit first = kept[at]
      if first.payout != source.payout { fail conflict_between(first, source) }
      if source.gets_entry { first.gets_entry = true }
    } else {
      positions[id] = kept.size
      kept.push(source)
    }
  }

  kept
}

// Whether `sources` has each payout in `others`, with an entry if it gets one there.
pub spec fn covers(sources: [Source], others: [Source]) -> Bool {
  every other in others {
    any source in sources {
      source.payout == other.payout and (source.gets_entry or not other.gets_entry)
    }
  }
}

// These have the same id.
fn conflict_between(first: Source, second: Source) -> Conflict {
  id = first.payout.header.id
  match (first.payout.header.kind, second.payout.header.kind) {
    (:deposit, :deposit) => :changed_deposit(id, first.file, second.file)
    (:settlement, :settlement) => :changed_settlement(id, first.file, second.file)
    (:deposit, :settlement) => :shared_id(id, first.file, second.file)
    (:settlement, :deposit) => :shared_id(id, second.file, first.file)
  }
}

// A settlement's lines have the names of those that they settle, so Review checks them.
pub fn refuse_repeated_lines(sources: [Source]) {
  claim succeeds == deposited_in(sources).all_distinct(line => line.name())

  var files = Map<Text, Str>()
  for done, source in sources {
    invariant files.keys() == deposited_in(sources[..done]).map(each => each.name())

    if source.payout.header.is_settlement() { continue }
    for at, line in source.payout.lines {
      invariant files.keys()
        == (deposited_in(sources[..done]) + source.payout.lines[..at]).map(each => each.name())

      name = line.name()
      if files.get(name) is some(first) {
        proof repeated_name_is_not_distinct(sources, done, at)
        fail Conflict.repeated_line(name, first, source.file)
      }

      files[name] = source.file
    }
  }
}

pub spec fn deposited_in(sources: [Source]) -> [Line] {
  sources.flat_map(source => if source.payout.header.is_settlement() {
    []
  } else {
    source.payout.lines
  })
}
