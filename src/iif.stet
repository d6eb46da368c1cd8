// Writes journal entries in IIF, the tab-delimited layout that QuickBooks Desktop imports.
import csv
import time
import ./journal { Account, Entry }
import ./money { Money }
import ./names { Name }
import ./payouts { Deposit }

// What the charity's books call each account.
pub data Chart {
  bank: Name,
  gifts: Name,
  cover: Name,
  fees: Name,
  refunds: Name,
  reserve: Name,
  review: Name,
}

fn Chart.name_of(self, account: Account) -> Str {
  match account {
    :gifts => @gifts
    :cover => @cover
    :fees => @fees
    :refunds => @refunds
    :reserve => @reserve
    :review => @review
  }
}

const columns: List<Text> = ["TRNSTYPE", "DATE", "ACCNT", "CLASS", "AMOUNT", "DOCNUM", "MEMO"]

pub fn render(entries: [Entry], chart: Chart) -> Text {
  var out = csv.Writer.for_programs('\t', line_ending: :lf)
  out.write_row(["!TRNS"] + columns)
  out.write_row(["!SPL"] + columns)
  out.write_row(["!ENDTRNS"])
  for entry in entries {
    deposit = entry.deposit
    out.write_row(row("TRNS", deposit, chart.bank, none, deposit.amount, "Deposit {deposit.id}"))
    for split in entry.splits {
      account = chart.name_of(split.account)
      out.write_row(row("SPL", deposit, account, split.fund, split.debit, split.memo))
    }

    out.write_row(["ENDTRNS"])
  }

  out.take_text()
}

fn row(
  tag: Str,
  deposit: Deposit,
  account: Str,
  fund: Text?,
  debit: Money,
  memo: Str,
) -> List<Text> {
  [
    tag,
    "GENERAL JOURNAL",
    month_first(deposit.date),
    account,
    fund else "",
    "{debit}",
    if names.is_formula(deposit.id) { "'{deposit.id}" } else { deposit.id },
    memo,
  ]
}

fn month_first(date: time.Date) -> Text {
  "{date.month.zero_pad(2)}/{date.day.zero_pad(2)}/{date.year.zero_pad(4)}"
}
