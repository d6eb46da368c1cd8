// Writes journal entries in IIF, the tab-delimited layout that QuickBooks Desktop imports.
import csv
import time
import ./journal { Account, Entry }
import ./money { Money }
import ./names { Name }
import ./payouts { Header }

// What the charity's books call each account.
pub data Chart {
  bank: Name,
  gifts: Name,
  cover: Name,
  fees: Name,
  refunds: Name,
  reserve: Name,
  review: Name,
}

fn Chart.name_of(self, account: Account) -> Str {
  match account {
    :gifts => @gifts
    :cover => @cover
    :fees => @fees
    :refunds => @refunds
    :reserve => @reserve
    :review => @review
  }
}

const columns: List<Text> = ["TRNSTYPE", "DATE", "ACCNT", "CLASS", "AMOUNT", "DOCNUM", "MEMO"]

pub fn render(entries: [Entry], chart: Chart) -> Text {
  var out = csv.Writer.for_programs('\t', line_ending: :lf)
  out.write_row(["!TRNS"] + columns)
  out.write_row(["!SPL"] + columns)
  out.write_row(["!ENDTRNS"])
  for entry in entries {
    header = entry.header
    debited = if header.is_settlement() { chart.review } else { chart.bank }
    memo = "{header.kind.title} {header.id}"
    out.write_row(row("TRNS", header, debited, none, header.amount, memo))
    for split in entry.splits {
      account = chart.name_of(split.account)
      out.write_row(row("SPL", header, account, split.fund, split.debit, split.memo))
    }

    out.write_row(["ENDTRNS"])
  }

  out.take_text()
}

fn row(tag: Str, header: Header, account: Str, fund: Text?, debit: Money, memo: Str) -> List<Text> {
  [
    tag,
    "GENERAL JOURNAL",
    month_first(header.date),
    account,
    fund else "",
    "{debit}",
    if names.is_formula(header.id) { "'{header.id}" } else { header.id },
    memo,
  ]
}

fn month_first(date: time.Date) -> Text {
  "{date.month.zero_pad(2)}/{date.day.zero_pad(2)}/{date.year.zero_pad(4)}"
}
