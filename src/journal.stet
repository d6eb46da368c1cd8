// Journal entries, which can only be made in balance.
import ./gift_register { UntracedReason }
import ./money { Money }
import ./payouts { Header, Line }
import ./rules { Posting }
import ./shares { Share, cents_for, cents_in }

part proofs/journal

pub table Account | memo: Str {
  gifts           | "Gifts"
  cover           | "Added by donors to cover fees"
  fees            | "Processing fees"
  refunds         | "Refunds"
  reserve         | "Processor's reserve"
  review          | "Held for review"
}

// A credit is a negative `debit`.
pub data Split { account: Account, fund: Text?, debit: Money, memo: Text }

// A refund or a fee that can't be traced to its gift. A deposit holds it for review, as a HeldLine,
// and a settlement is refused for it.
pub data Untraced { line: Line, reason: UntracedReason }

pub fn Untraced.description(self) -> Text { "{@line.description()} ({@reason.message})" }

// Where a payout's money belongs. Every amount is signed by its effect on the deposit. For
// claims, `postings` says what became of each line.
pub data Allocation {
  gifts: List<Share> = [],
  cover: List<Share> = [],
  fees: List<Share> = [],
  refunds: List<Share> = [],
  reserves: List<Line> = [],
  untraced: List<Untraced> = [],
  postings: ProofOnly<List<Posting>> = proof_only([]),
}

pub spec fn Allocation.cents(self) -> Int {
  cents_in(@gifts)
    + cents_in(@cover)
    + cents_in(@fees)
    + cents_in(@refunds)
    + @reserves.sum(line => line.amount().units)
    + @untraced.sum(each => each.line.amount().units)
}

// What belongs to this account and fund, as a debit in cents.
pub spec fn Allocation.debit(self, account: Account, fund: Text?) -> Int {
  match (account, fund) {
    (:gifts, some(name)) => -cents_for(@gifts, name)
    (:cover, some(name)) => -cents_for(@cover, name)
    (:fees, some(name)) => -cents_for(@fees, name)
    (:refunds, some(name)) => -cents_for(@refunds, name)
    (:reserve, none) => -@reserves.sum(line => line.amount().units)
    (:review, none) => -@untraced.sum(each => each.line.amount().units)
    else => 0
  }
}

// A deposit's header is debited to the bank account, and a settlement's to the review account.
pub type Entry { pub readonly header: Header, pub readonly splits: List<Split> }
  // The entry balances to the cent.
  claim @header.amount.units + debits(@splits) == 0

  // A fund that has nothing in an account gets no line there.
  claim every split in @splits {
    split.fund is none or debits_to(@splits, split.account, split.fund) != 0
  }

pub spec fn Entry.has_fund(self, fund: Str) -> Bool { @splits.any(split => split.fund == fund) }

pub spec fn Entry.has_gifts_for(self, fund: Text) -> Bool {
  debits_to(@splits, :gifts, fund) != 0 or debits_to(@splits, :cover, fund) != 0
}

pub spec fn debits(splits: [Split]) -> Int { splits.sum(split => split.debit.units) }

pub spec fn debits_to(splits: [Split], account: Account, fund: Text?) -> Int {
  splits.sum(split => if split.account == account and split.fund == fund {
    split.debit.units
  } else {
    0
  })
}

// Whether each account and fund is debited with what belongs to it, and nothing else.
pub spec fn post_exactly(splits: [Split], allocation: Allocation) -> Bool {
  every account: Account {
    every fund: Text? {
      debits_to(splits, account, fund) == allocation.debit(account, fund)
    }
  }
}

pub fn Entry.new(header: Header, allocation: Allocation) -> Entry {
  proved require allocation.cents() == header.amount.units
  claim result.header == header
  claim post_exactly(result.splits, allocation)

  by_account = fund_splits(:gifts, allocation.gifts)
    + fund_splits(:cover, allocation.cover)
    + fund_splits(:fees, allocation.fees)
    + fund_splits(:refunds, allocation.refunds)
  spec unsorted = by_account
  prove debits(unsorted) + allocation.debit(:reserve, none) + allocation.debit(:review, none)
    == -header.amount.units
  prove post_just_the_funds(unsorted, allocation)
  by_fund = by_account.sorted_by(split => (split.fund else "").lower_ascii())
  reserves =
    allocation.reserves.map(line => split_outside_funds(:reserve, line, line.description()))
  held =
    allocation.untraced.map(each => split_outside_funds(:review, each.line, each.description()))
  prove debits(by_fund) == debits(unsorted)
  prove debits(reserves) == -allocation.reserves.sum(line => line.amount().units)
  prove debits(held) == -allocation.untraced.sum(each => each.line.amount().units)
  prove debits(by_fund + reserves + held) == debits(by_fund) + debits(reserves) + debits(held)
  prove post_just_the_funds(by_fund, allocation)
  proof joined_splits_post_all(allocation, by_fund, reserves, held)
  Entry { header, splits: by_fund + reserves + held }
}

// Credits each fund with its total, unless that's zero.
fn fund_splits(account: Account, parts: [Share]) -> List<Split> {
  claim debits(result) == -cents_in(parts)
  claim every split in result {
    split.account == account
      and split.fund is some(fund)
      and split.debit.units == -cents_for(parts, fund)
      and split.debit != 0
  }

  claim every debited: Account {
    every fund: Text? {
      debits_to(result, debited, fund)
        == if debited == account and fund is some(name) { -cents_for(parts, name) } else { 0 }
    }
  }

  shares.total_by_fund(parts)
    .filter(total => total.amount != 0)
    .map(total => Split { account, fund: total.fund, debit: -total.amount, memo: account.memo })
}

fn split_outside_funds(account: Account, line: Line, detail: Str) -> Split {
  claim result.fund is none and result.debit.units == -line.amount().units

  Split { account, fund: none, debit: -line.amount(), memo: "{account.memo}: {detail}" }
}
