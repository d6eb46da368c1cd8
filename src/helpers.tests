// Helpers that the other tests share.
import ./money { Money }
import ./shares { Share }

pub fn shares_of(pairs: [(Str, Money)]) -> List<Share> {
  pairs.map(((fund, amount)) => Share { fund, amount })
}

// Describes shares as in "Water 6.00, School 4.00".
pub fn listed(parts: [Share]) -> Text {
  parts.map(share => "{share.fund} {share.amount}").join(", ")
}
