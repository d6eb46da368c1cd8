# Notes

## Rules that must always hold
1. Every journal entry balances to the cent.
2. Every entry agrees with its deposit or settlement. A file whose lines don't add up to it gets no entry.
3. Every cent of a gift goes to the funds that the donor chose, or for one that has closed by the day
   of the deposit, to the fund that has taken its place by then.
4. A refund comes out of the funds that received the gift, in the same proportions, however many
   pieces it comes in, settled or not. No fund gives back more of a gift than it received. Only a
   refund that's settled by `funds` may take more from a fund than the files gave it.
5. A refund with no known gift is held for review, and touches no fund until it's settled.
6. A fee is shared out in full, and a gift's fee falls only on that gift's funds.
7. No deposit, settlement, gift or refund is counted twice in a run.
8. With a list of funds, every fund in the journal is on it, spelled exactly as it is there.
9. A list never moves a cent: a run that it lets through has the same amounts, fund by fund, as that
   run without it.
10. No held line is settled twice, and a settled one leaves exactly nothing in the review account.
11. With every file posted, the review account's lines and the total of `--held` add up to zero.
12. No gift that's deposited on or after a fund's closing day adds a cent to that fund.
13. Entries that are dated before the first closing day are exactly as they are without `--close`, even
    in how a fund is spelled.
14. Posting files together gives just the warnings to post again that posting each alone would give,
    less those about files that the run posts.
15. Moving earlier files among an `--earlier` folder's visible subfolders changes no entry and no report.
16. A closed fund pays the later refunds and fees of the gifts that it received.

## Other rules
- The payout file is a CSV layout of our own, in one currency, so a processor's export has to be mapped
  to it. The journal is IIF, in UTF-8 and with month-first dates.
- A cover goes to its gift's funds, in the gift's proportions. They keep any excess over the fee.
- No record is kept between runs, so rules 4, 10 and 11 hold across runs only if the user leaves no file
  out, and posts again each deposit or settlement that a late file's run names. That warning doesn't
  change the exit code. If a file is left out there's no warning, and a gift can be refunded twice, or
  a line settled twice.
- A warning to post again names the first line that depends on its posted file. The warnings go by the
  file to post again and then by the posted one, both in posting order, and come before any held lines.
- A gift is known from its deposit's date on, wherever it stands in its file.
- A refund uses up the gift first, and its cover last.
- A refund for more than is left of its gift is held whole, and uses up none of the gift.
- A fee that names an unknown gift is held too.
- A refund doesn't undo its gift's fee. A fee that the processor gives back is a positive fee line.
- Fees that name no gift are added up before they're shared, and covers and refunds don't count toward
  the proportions. The general fund pays them if the deposit has no gifts.
- The odd cents of a gift, a cover or a fee go to the funds that rounding cost the most. Those of a
  refund come from the funds that further refunds would soonest make owe them. The first named wins a tie.
- The pieces of a split line needn't be next to each other in their settlement. A `cover` of zero there
  counts as none, and a settlement with no lines gets an entry of zero.
- A piece of a split fee may be zero, and a piece of a refund may not, as in a payout file. A held fee
  of zero has only pieces of zero, so that settling it can't move money between funds.
- Of several settlements that don't fit what's held, the run names the oldest.
- `--held` needs a FILE or an `--earlier`, though that may be an empty folder. `--out` saves its report,
  and whatever would stop a journal stops the report too.
- A reserve belongs to no fund.
- A returned fee or a released reserve is posted in full, and isn't checked against what was taken.
- A deposit may be zero or negative. Its date is the whole entry's, and other lines' dates are ignored.
- Entries are in order of date. In each, a fund has one line for each account whose total isn't zero.
  The funds come in order of name, then each reserve line, then each held line.
- That order goes by the journal's spelling, and ignores the case of A to Z only. So a list that spells
  `école` as `École` can move that fund's lines.
- Fund names that differ only in case, in how an accent is encoded, or among `i`, `I`, `ı` and `İ`, are
  one fund, on a list too. That goes for those four with another accent, so `ı` with an acute is `í`. With
  no list, the general fund is spelled as its option is. Ids have to match exactly.
- A second `--funds`, even for the same file, and an `--out` that ends in `.csv` are refused before any
  file is read. It's the name as typed that counts, and not where a link leads. Of several `--out`, only
  the last counts.
- The list is checked before any payout file, and `--out` never replaces it. It may begin with a
  byte-order mark, its lines end in LF or CRLF, and the last needn't.
- `--close` is checked after the list and before any payout file, with `--held` too. Its date ends at
  the first `:`, so a name may hold one. The same value given twice closes its fund twice.
- A gift to a closed fund counts in every way as one that names the successor, spelled as `--close` has
  it. So with no list it can be the first to spell that fund, and two copies of a deposit don't conflict
  if one names the closed fund where the other names its successor.
- Of several unlisted names, the run gives the first in the oldest file that has one.
- A fund's or an account's name can't hold a control character, or begin with `=`, `+`, `-` or `@`,
  which a spreadsheet would run. In a payout file, a fund's name can't hold `;` or `=`.
- A deposit's or a settlement's id that begins with one of those signs gets a `'` before it in DOCNUM.
- Amounts and percentages have at most two decimal places, and percentages add up to exactly 100.
- A deposit or a settlement that's in two files counts once if they have the same lines in the same
  order. Otherwise it's a conflict.
- A lone FILE gets an entry even after `--earlier`, as in `--earlier old new.csv`. Several there, with
  none before it, are refused, except with `--held`.
- A fault in any `.csv` file of an `--earlier` folder stops the run. So does a link of such a name that
  leads out of that folder, whatever it leads to. A subfolder whose name ends in `.csv` is read as any other.
- With no list, if copies of a deposit spell a fund differently, the first on the command line counts.
  Within one `--earlier` folder they go by their own names, whatever their subfolders, and then by their text.
