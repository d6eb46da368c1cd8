# payout-journal

Turns a donation processor's payout files into balanced journal entries, one for each deposit, with
lines for the separate funds. It traces refunds to their gifts and shares out the fees. What it
can't trace is held for review until you settle it.

    stet build -o tmp/payout-journal
    tmp/payout-journal samples/february.csv --funds samples/funds.txt --earlier samples/january.csv

`--funds` names the list of your funds, spelled as they are in your books:

```
Food
General
School
Water
```

The journal is tab-delimited, in the IIF layout of QuickBooks Desktop. A fund is a class, and a credit
is negative. Here one refund is traced to a gift from January, and another is held for review:

```
!TRNS	TRNSTYPE	DATE	ACCNT	CLASS	AMOUNT	DOCNUM	MEMO
!SPL	TRNSTYPE	DATE	ACCNT	CLASS	AMOUNT	DOCNUM	MEMO
!ENDTRNS
TRNS	GENERAL JOURNAL	02/01/2027	Checking		42.38	po_2	Deposit po_2
SPL	GENERAL JOURNAL	02/01/2027	Donations	Food	-50.00	po_2	Gifts
SPL	GENERAL JOURNAL	02/01/2027	Processing Fees	Food	1.64	po_2	Processing fees
SPL	GENERAL JOURNAL	02/01/2027	Donations	School	-30.00	po_2	Gifts
SPL	GENERAL JOURNAL	02/01/2027	Processing Fees	School	0.98	po_2	Processing fees
SPL	GENERAL JOURNAL	02/01/2027	Donation Refunds	School	10.00	po_2	Refunds
SPL	GENERAL JOURNAL	02/01/2027	Donation Refunds	Water	15.00	po_2	Refunds
SPL	GENERAL JOURNAL	02/01/2027	Processor Reserve		-10.00	po_2	Processor's reserve: h2 released
SPL	GENERAL JOURNAL	02/01/2027	Held for Review		20.00	po_2	Held for review: refund r2 for gift g0 (no known gift)
ENDTRNS
```

Name the files that need entries first. All those after `--earlier` are only read for their gifts,
refunds and settlements. Nothing is remembered between runs, so **give every earlier file each time.**
It's easiest to keep them all in one folder:

    tmp/payout-journal samples/february.csv --funds samples/funds.txt --earlier samples --out tmp/february.iif

The `.csv` files in its subfolders are read too, at any depth, so you can file them by year. Hidden files
and folders are skipped, and a subfolder that can't be read stops the run. **A link to a folder, found
inside one, isn't followed,** so give that folder its own `--earlier`.

`--out` refuses a name that ends in `.csv`, in any case, and any file that the run reads, whatever it's
called. **Any other file is replaced.**

If a file turns up late, an entry that you already have may be out of date. So when you post the late
file, **give the later files after `--earlier` too.** On standard error, the run names each of them that
has a refund or a fee that depends on the late one. If you posted it without the late file, post it
again and replace its entry. Either file may be a deposit or a settlement. If the run posts several
files, a later one gets a warning for each that it depends on, and any of them is reason to post it again.

`--help` lists the options that rename the accounts and the general fund to match your books.

Separate runs fit together only with **the same general fund and account options.** With others, a refund
can come out of a fund that never had its gift, or a settlement out of an account that never held its
line, with no warning.

| Exit code | Meaning |
|-|-|
| 0 | The journal was written, or `--held` found nothing waiting. |
| 1 | A payout or settlement file is wrong, names an unlisted fund, or conflicts with another. Nothing was written. |
| 2 | An option or the list of funds is wrong, or a file or folder couldn't be read or written. |
| 3 | The journal was written, and has held lines that no file settles. Standard error lists them. Or `--held` listed some. |

## The list of funds

It's UTF-8 text with one fund's name on each line, commas and all, in any order. Blank lines and spaces
around a name are ignored. It has to have the general fund, and can't have any fund twice. A run
can have only one `--funds`.

A gift's fund matches a listed one whatever its case, and the journal spells it as the list does. If a
gift names any other fund, even for a part of zero, the run stops and gives the file, the line and the
name. That goes for `--earlier` files too, so **keep a closed fund listed while any earlier file or
`--close` names it.** A fund that isn't used gets no line. A settlement's funds are matched in the
same way.

Wherever names are matched, with a list or without, `i`, `I`, `ı` and `İ` count as one letter, so that
`IŞIK` is `Işık`. Other accents still count. So **`Kır` and `Kir` are one fund,** and a list can't have both.

**Keep a list whose name ends in `.csv` out of `--earlier` folders** and their subfolders. It would be
read as a payout file there, and stop the run.

**Without a list, a typo becomes a new fund,** with no warning: `Watr` does, and so does
`Water 60%, School 40%`. Each fund is then spelled as in the oldest deposit that names it, so an older
file that turns up late can change the spelling.

## Closing a fund

When further gifts to a fund are to go to another, give `--close DATE:FUND=SUCCESSOR`, once for each
fund that closes. Here February's gift to School goes to Water, along with its part of the fee:

    tmp/payout-journal samples/february.csv --close 2027-02-01:School=Water --earlier samples

A gift that's deposited on that day or later is divided as if its donor had written the successor's name
in place of the fund's. So one that names both gives the successor both parts, before any rounding. If
the successor has closed too by then, its own successor takes the place. The gift's cover, fees and
refunds follow it. Both names are matched as a gift's are, and neither has to be in any payout file.

Nothing is remembered between runs, and the option covers `--earlier` files too. So **give it in every
later run,** or a refund could come out of a fund that never had the gift. And **post again any entry
from that day on that was posted without it,** replacing the one in your books.

No balance is transferred, and **a closed fund still pays the refunds and fees of the gifts that it
received.** In the example, School gives back its 10.00 of January's gift. A settlement's `funds` cell is
your own choice, and is posted as written even if it names a closed fund.

The run stops with exit 2, and says why, for:
- a value of another form, an impossible date, or a name that no gift could have
- closing the general fund, or any fund twice
- a fund that succeeds itself, or closings that form a circle, whatever their dates
- either name missing from the list, if you give `--funds`

## The payout file

It's CSV in UTF-8, with these seven columns in any order. Other columns are ignored.

```
type,id,date,amount,gift,funds,cover
deposit,po_1,2027-01-04,138.21,,,
gift,g1,,103.00,,Water=60%;School=40%,3.00
fee,f1,,-3.29,g1,,
gift,g2,,50.00,,,
fee,f2,,-1.50,,,
reserve,h1,,-10.00,,,
```

Every line has an `id` that no other line of its type has, in any file. An `amount` is signed by its
effect on the deposit, and the other lines have to add up to the deposit.

| `type` | What it is |
|-|-|
| `deposit` | The sum that reached the bank, and its `date`. A file has exactly one. |
| `gift` | All that the donor paid. `cover` is the part of that which was added for fees. `funds` says where the rest goes: `Water`, `Water=60.00;School=40.00`, `Water=60%;School=40%`, or blank for the general fund. `gift` has to be blank or the line's own id, so that a fund that's typed one column early is refused. |
| `fee` | Shared among the funds of the gift whose id is in `gift`. If that's blank, it's shared by what each fund was given in this deposit. |
| `refund` | All or part of the gift whose id is in `gift`. |
| `reserve` | Money that the processor holds back (negative) or releases (positive). |

The last line needn't end with a line break, so **a file that's cut short inside its last cell may be
accepted.** The cut can shorten or drop a cover, which then counts as part of the gift. If another
column is last, it can shorten an id, so that a refund or a fee is traced to the wrong gift or to none,
or shorten a fund's name. A list refuses that name unless what's left is another listed fund, or is
blank and so means the general fund.

## Settling what's held

`--held` writes a report of the held lines that aren't settled, in place of the journal. It covers every
file that you give, and they may all follow `--earlier`. It gives no warnings.

    tmp/payout-journal --held samples/january.csv samples/february.csv

```
deposit po_2: -20.00 held for review: refund r2 for gift g0 (no known gift)
total: -20.00
```

Say that 15.00 of that refund turns out to be for gift g1, and the rest is a loss. Don't clear it by
hand in your books, since later runs wouldn't know. Write a settlement file, like samples/settlement.csv:

```
type,id,date,amount,gift,funds,cover
settlement,s1,2027-02-10,-20.00,,,
refund,r2,,-15.00,g1,,
refund,r2,,-5.00,,General,
```

Post it as you would a payout file. Its entry moves the money out of the review account, and February's
entry stays as it is:

    tmp/payout-journal samples/settlement.csv --funds samples/funds.txt --earlier samples

```
!TRNS	TRNSTYPE	DATE	ACCNT	CLASS	AMOUNT	DOCNUM	MEMO
!SPL	TRNSTYPE	DATE	ACCNT	CLASS	AMOUNT	DOCNUM	MEMO
!ENDTRNS
TRNS	GENERAL JOURNAL	02/10/2027	Held for Review		-20.00	s1	Settlement s1
SPL	GENERAL JOURNAL	02/10/2027	Donation Refunds	General	5.00	s1	Refunds
SPL	GENERAL JOURNAL	02/10/2027	Donation Refunds	School	6.00	s1	Refunds
SPL	GENERAL JOURNAL	02/10/2027	Donation Refunds	Water	9.00	s1	Refunds
ENDTRNS
```

From then on, **keep it with the earlier files.** The refund no longer causes exit 3, and nothing's waiting:

    tmp/payout-journal --held --earlier samples

```
total: 0.00
```

A settlement file has one `settlement` line in place of the deposit, and the others add up to it. Its id
can't be a deposit's. A day's settlements come after all its deposits, in order of id.

Each other line has the type and id of a refund or a fee that's held in a deposit of that day or earlier.
It has no cover, and fills exactly one of these:

| Column | What it does |
|-|-|
| `gift` | Posts the line as a refund or a fee of that gift, which has to be known by the settlement's date. A refund can't be for more than is left of the gift, and uses that much up. |
| `funds` | Divides the amount, without its sign, as a gift's would be. It's for a loss, or a gift that's older than your files. It uses up no gift, and may take more from a fund than the files gave it. |

A held line may be split over several lines of one settlement. They have to add up to exactly its amount,
and none may have the opposite sign. No other settlement may have that line. A settlement that breaks a
rule stops the run with exit 1, even after `--earlier`, and standard error gives the file, the id and why.

### If a late file brings the gift of a settled line

The line is then traced in its own deposit and is no longer held, so its settlement would count it twice.
Every run stops and says that it "isn't held". To put the books right:

1. Take that line, with all its pieces, out of the settlement file and any copy of it, and correct the
   settlement's amount. If no line is left, delete the file.
2. Run `--held` with all the files, the late one too. Mend each line that it refuses, until it gives a
   report. One that isn't held comes out. One whose gift has too little left needs `funds` for the rest.
3. In your books, delete the entry of each settlement whose file you deleted.
4. Post the late file, and **post again every file that's dated that day or later,** replacing its entry.
   The warnings aren't enough here: a line that you took out may have used up another gift, and no run
   can know that it was ever there.

## What's proved and what's tested

Most of the proofs start from the deposits and settlements once they've been read, and end with the
entries and the `--held` report just before they're written as text. They take it as given which names
are the same fund, so **no proof catches a fund that's spelled two ways.** To `--close`, a spelling that
doesn't match is another fund, and still open.

Proved of the entries, for every input:
- Each entry balances to the cent, and its header is its deposit or settlement. A file whose lines don't
  add up to that, or are too large to add up, is refused.
- Every deposit, settlement and line that was read counts exactly once, however often its file is given.
- Each fund is credited with its shares of the gifts and their covers. An entry has no amounts but
  those, the reserves, and the refunds and fees below.
- Every fund that has a line is the general fund, one that a gift or a settlement names, or the
  successor of one that a gift names.
- No entry that's dated on or after a fund's closing day credits it with a gift or a cover.

Proved of refunds and fees:
- A gift is known just when one of the run's deposits has it, dated that day or earlier.
- A refund of a known gift, up to what's left of it, comes out of that gift's funds and no others.
  Counting all the run's refunds so far, those in settlements and `--earlier` files too, each fund has
  given back within a cent of its exact part, and never more than it received. That holds for the gift
  and for its cover separately.
- A fee is shared out in full. A known gift's fee falls only on that gift's funds, and fees that name
  no gift on the deposit's funds, each within a cent of its exact part. The general fund pays those if
  the deposit has no gifts.
- If every file of a run gets an entry, no fund's refunds in them come to more than its gifts and covers.
  That leaves out the refunds that are settled by `funds`.

Proved of held lines:
- A deposit's refund is held if it has no known gift, or is for more than is left. Its fee is held if it
  names an unknown gift. A held line goes whole to the review account, and that entry charges no fund
  for it.
- A settlement has only lines that were held before it and that no other has settled. Each one's pieces
  add up to exactly what was held, and none has the opposite sign. A piece goes to its gift by the rules
  above, or to the funds that it names, and is never held again.
- `--held` lists just the held lines that no file settles, in the order they were posted. A run that
  writes its output ends as needing review (exit 3) just if one of them is in its journal or its report.
- If every file of a run gets an entry, the review account's lines and the unsettled held lines add up
  to zero. That counts a settlement's header as a line of the review account.

Proved of reading:
- A gift's shares are what its `funds` cell says: the exact amounts, or within a cent of the
  percentages. A fund that's named twice gets both parts, and one that isn't named gets nothing, unless
  it's the general fund and the cell is blank. The cover follows those shares to within a cent.
- In that cell, an open fund's name means that fund. A closed fund's name means whatever its successor's
  does, which is always an open fund.
- A settlement's `funds` cell divides its line as a gift's would, but always among the funds as written.
- With a list, every fund in the entries is a line of the list, spelled exactly as it is there.
- Nothing is written after a file has been refused for its rows, a settlement hasn't fitted what's held,
  or two files have conflicted.

Only tested, by examples and by comparing the written journal with a separate, slow model:
- Finding the files, choosing which get entries, and **that every file and row is read into the run** as
  it's written. Also that good files, settlements and `funds` cells are accepted.
- That moving earlier files among subfolders changes no entry and no report.
- Which names are the same fund.
- **That a list never moves a cent.** A run that it lets through is compared with the same run without
  it. Also which lists are refused, and that it refuses just the gifts with an unlisted fund.
- Reading the dates and names in `--close`, and which closings are refused.
- **That no gift is moved before its fund's closing day,** and that the entries before the first closing
  day don't change.
- That nothing is written after a bad list, a bad `--close` or a file that can't be read.
- The order of one day's deposits and settlements, and which fund gets an odd cent.
- The text that's written: account names, the order of an entry's lines, how a fund is spelled with no
  list, the report's total, and the messages and exit codes.
- **That the journals of separate runs fit together.** Posting one payout in each run gives the same
  amounts as posting them all at once, if each run has every file up to its day, and the same `--close`,
  general fund and account options. If a file turns up late, a fund can be overdrawn, or a refund left
  held, until you post again the files that the run names. If a file is left out, a fund can be overdrawn
  or a line settled twice, with no warning. See NOTES.md.
- The warnings to post again, and that posting files together loses none about the other files.
- That `--out` leaves the old file or the new one whatever fails, and never replaces an input or
  takes a name that ends in `.csv`.

A sum that overflowed would stop the program, and never give a wrong amount. The journal hasn't been
tried in QuickBooks itself. All the files are held in memory: three million lines took 8 seconds and
1.5 GB, and no more when 1.8 million of them were in settlements.
