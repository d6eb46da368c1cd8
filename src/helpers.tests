// Helpers that the other tests share.
import ./closings { Closings }
import ./designations { Funds }
import ./money { Money }
import ./payout_file { Unparsed }
import ./payouts { Payout }
import ./shares { Share }

pub fn shares_of(pairs: [(Str, Money)]) -> List<Share> {
  pairs.map(((fund, amount)) => Share { fund, amount })
}

// Describes shares as in "Water 6.00, School 4.00".
pub fn listed(parts: [Share]) -> Text {
  parts.map(share => "{share.fund} {share.amount}").join(", ")
}

pub fn file_of(lines: Str) -> Text { "type,id,date,amount,gift,funds,cover\n{lines}\n" }

pub fn payout_of(lines: Str) -> Payout {
  var funds = Funds("General")
  payout_file.parse(Unparsed(file_of(lines)), edit funds, Closings([]))
}
