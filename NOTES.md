# Notes

## Open questions
- **Which processor?** SPEC.md names none, so the payout file is a CSV layout of our own, with one
  deposit to a file and one currency. A real export has to be mapped to it.
- **Which bookkeeping program?** "Tab-delimited, a header followed by lines" is taken to mean the IIF
  layout of QuickBooks Desktop, with each fund as a class. It has month-first dates, and is in UTF-8.
- **Whose is the cover?** It goes to the gift's own funds, in the gift's proportions, since they bear
  the fee. They keep any excess. Some charities treat it as unrestricted.
- **Is a warning enough when a payout is posted out of order?** Deposits are taken by date, and on one
  day by id, since the files don't say which came first. If two refund the same gift, and the later is
  posted before the other's file is at hand, each entry is worked out as if its refund came first. That
  can break rule 4, by an odd cent or by an excess that isn't held, until the later one is posted again.
  Likewise, a refund or a fee that's posted before its gift's file is at hand stays held until then.
  A run can't know what has been posted, so it names that deposit on standard error, and its exit code
  is unchanged. If a file is left out of a run there's no warning at all, and a gift can be refunded
  twice. Ruling these out would take a record that's kept between runs.
- **Should funds be checked against a list?** Any text with no `=` or `;` is taken as one fund's name,
  with no warning. So `Watr`, or `Water 60%, School 40%`, becomes a new fund.
- **Should a file have to end with a line break?** CSV doesn't ask for one. A file that's cut short is
  usually refused, but not if the cut is inside its last cell, where it can shorten a cover or a name.
- **Should a returned fee or a released reserve be held if it's more than was taken?** Both are posted
  in full, since the files may not go back far enough to tell.
- **What if a held refund is settled by hand?** Later runs don't know, and still count none of its gift
  as used up, so they'd charge a further refund to the gift's funds.

## Rules that must always hold
1. Every journal entry balances to the cent.
2. Every entry agrees with its deposit. A file whose lines don't explain its deposit gets no entry.
3. Every cent of a gift goes to the funds that the donor chose.
4. A refund comes out of the funds that received the gift, in the same proportions, however many
   pieces it comes in. No fund gives back more than it received.
5. A refund with no known gift is held for review, and touches no fund.
6. A fee is shared out in full, and a gift's fee falls only on that gift's funds.
7. No deposit, gift or refund is counted twice in a run.

## Other rules
- A gift is known from its deposit's date on, wherever it stands in its file.
- A refund uses up the gift first, and its cover last.
- A refund for more than is left of its gift is held whole, and uses up none of the gift.
- A fee that names an unknown gift is held too.
- A refund doesn't undo its gift's fee. A fee that the processor gives back is a positive fee line.
- Fees that name no gift are added up before they're shared, and covers and refunds don't count toward
  the proportions. The general fund pays them if the deposit has no gifts.
- The odd cents of a gift, a cover or a fee go to the funds that rounding cost the most. Those of a
  refund come from the funds that further refunds would soonest make owe them. The first named wins a tie.
- A reserve belongs to no fund, and a release isn't checked against what was held back.
- A deposit may be zero or negative. Its date is the whole entry's, and other lines' dates are ignored.
- Entries are in order of date. In each, a fund has one line for each account whose total isn't zero.
  The funds come in order of name, then each reserve line, then each held line.
- Fund names that differ only in case are one fund, spelled as in the run's oldest deposit that names
  it. The general fund is spelled as its option is. Ids have to match exactly.
- A fund's or an account's name can't hold a control character, or begin with `=`, `+`, `-` or `@`,
  which a spreadsheet would run. In a file, a fund's name can't hold `;` or `=`.
- A deposit's id that begins with one of those signs gets a `'` before it in DOCNUM.
- Amounts and percentages have at most two decimal places, and percentages add up to exactly 100.
- A deposit that's in two files counts once if they have the same lines in the same order. Otherwise
  it's a conflict.
- A lone FILE gets an entry even after `--earlier`, as in `--earlier old new.csv`. Several there, with
  none before it, are refused.
- In an `--earlier` folder, only the `.csv` files are read, and not hidden ones or those in subfolders.
  A fault in any of them stops the run, and so does a link that leads out of the folder.
