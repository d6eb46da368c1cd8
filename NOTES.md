# Notes

## Rules that must always hold
1. Every journal entry balances to the cent.
2. Every entry agrees with its deposit or settlement. A file whose lines don't add up to it gets no entry.
3. Every cent of a gift goes to the funds that the donor chose, or for one that has closed by the day
   of the deposit, to the fund that has taken its place by then.
4. A refund comes out of the funds that received the gift, in the same proportions, however many
   pieces it comes in, settled or not. No fund gives back more of a gift than it received. Only a
   refund that's settled by `funds` may take more from a fund than the files gave it.
5. A refund with no known gift is held for review, and touches no fund until it's settled.
6. A fee is shared out in full, and a gift's fee falls only on that gift's funds.
7. No deposit, settlement, gift or refund is counted twice in a run.
8. With a list of funds, every fund in the journal is on it, spelled exactly as it is there.
9. A list never moves a cent: a run that it lets through has the same amounts, fund by fund, as that
   run without it.
10. No held line is settled twice, and a settled one leaves exactly nothing in the review account.
11. With every file posted, the review account's lines and the total of `--held` add up to zero.
12. No gift that's deposited on or after a fund's closing day adds a cent to that fund.
13. Entries that are dated before the first closing day are exactly as they are without `--close`, even
    in how a fund is spelled.
14. Posting files together gives just the warnings to post again that posting each alone would give,
    less those about files that the run posts.
15. Moving earlier files among an `--earlier` folder's visible subfolders changes no entry and no report.
16. A closed fund pays the later refunds and fees of the gifts that it received.

Across separate runs, rules 4, 10 and 11 hold only within the limits that README.md gives.

## Other rules

### Amounts
- Amounts and percentages have at most two decimal places, and percentages add up to exactly 100.
- A deposit may be zero or negative. Its date is the whole entry's, and other lines' dates are ignored.
  A refund or a fee may come before its gift in a file.
- A gift's funds keep any excess of its cover over its fee.
- A refund uses up the gift first and its cover last, and doesn't undo the gift's fee. One that's held
  uses up nothing.
- Fees that name no gift are added up before they're shared, and covers and refunds don't count toward
  the proportions.
- The odd cents of a gift, a cover or a fee go to the funds that rounding cost the most. Those of a
  refund come from the funds that further refunds would soonest make owe them. The first named wins a tie.
- In a settlement, the pieces of a split line needn't be next to each other, and a `cover` of zero counts
  as none. A piece of a fee may be zero, and a piece of a refund may not. A held fee of zero has only
  pieces of zero, so that settling it can't move money between funds. A settlement with no lines gets an
  entry of zero.

### Names and ids
- Fund names that differ only in how an accent is encoded are one fund. The four kinds of `i` are one
  letter under another accent too, so `ı` with an acute is `í`. Ids have to match exactly.
- With no list, the general fund is spelled as its option is, and a gift that `--close` moves spells the
  successor as `--close` has it.
- A fund's or an account's name can't hold a control character, or begin with `=`, `+`, `-` or `@`, which
  a spreadsheet would run. A deposit's or a settlement's id that begins with one of those signs gets a `'`
  before it in DOCNUM. In a payout file, a fund's name can't hold `;` or `=`.

### Files and options
- Two copies of a deposit or a settlement conflict unless they have the same lines in the same order.
  One may name a closed fund where the other names its successor. With no list, if they spell a fund
  differently, the first on the command line counts. Within one `--earlier` folder they go by their own
  names, whatever their subfolders, and then by their text.
- A fault in any `.csv` file of an `--earlier` folder stops the run. So does a link of such a name that
  leads out of that folder, whatever it leads to. A subfolder whose name ends in `.csv` is read as any other.
- A list may begin with a byte-order mark, its lines end in LF or CRLF, and the last needn't.
- The date in `--close` ends at the first `:`, so a name may hold one. The same value given twice closes
  its fund twice.
- `--out` is refused for ending in `.csv` by its name as typed, and not by where a link leads. Of several
  `--out`, only the last counts.
- `--held` needs a FILE or an `--earlier`, though that may be an empty folder. `--out` saves its report,
  and whatever would stop a journal stops the report too.

### The order of entries and messages
- Entries are in order of date. In each, a fund has one line for each account whose total isn't zero.
  The funds come in order of name, then each reserve line, then each held line. That order goes by the
  journal's spelling, and ignores the case of A to Z only. So a list that spells `école` as `École` can
  move that fund's lines.
- A second `--funds`, even for the same file, and an `--out` that ends in `.csv` are refused before any
  file is read. Then the list is checked, then `--close`, and then the payout files. Of several unlisted
  names, the run gives the first in the oldest file that has one. Of several settlements that don't fit
  what's held, it names the oldest.
- A warning to post again names the first line that depends on its posted file. The warnings go by the
  file to post again and then by the posted one, both in posting order, and come before any held lines.
