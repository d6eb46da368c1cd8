// Helpers that the other tests share.
import ./closings { Closings }
import ./designations { Funds }
import ./money { Money }
import ./payout_file { Unparsed }
import ./payouts { Payout }
import ./shares { Share }

pub fn shares_of(pairs: [(Str, Money)]) -> List<Share> {
  pairs.map(((fund, amount)) => Share { fund, amount })
}

// Describes shares as in "Water 6.00, School 4.00".
pub fn listed(parts: [Share]) -> Text {
  parts.map(share => "{share.fund} {share.amount}").join(", ")
}

pub const headings = "type,id,date,amount,gift,funds,cover\n"

pub fn file_of(lines: Str) -> Text { "{headings}{lines}\n" }

// Parses whole files in turn, as one run with no options would, so the first spells a fund for all.
pub fn parse_files(files: [Text]) -> List<Payout> {
  var funds = Funds("General")
  files.map(text => payout_file.parse(Unparsed(text), edit funds, Closings([])))
}

pub fn parsed(file: Text) -> Payout { parse_files([file])[0] }

pub fn payout_of(lines: Str) -> Payout { parsed(file_of(lines)) }
