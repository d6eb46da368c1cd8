# payout-journal

A charity's donations reach its bank as one sum, which the payment processor explains with a list of
gifts, fees, refunds and reserves. This command turns each such payout into a balanced journal entry,
with lines for the separate funds. It shares out the fees, and takes each refund from the funds that
received the gift. What it can't trace to a gift is held for review until you settle it.

Start with [the routine](#the-routine), and read [the limits](#limits) before you rely on the books.
NOTES.md has the finer rules, such as which fund gets an odd cent.

## The routine

Build the program once, in this folder. The examples then run as they're shown, on the files in samples/.

    stet build -o tmp/payout-journal

### 1. List your funds

Write each fund's name on a line, spelled as it is in your books. Include the general fund, which
gets the gifts that name no other. With this list, the program refuses a gift to a mistyped fund.

```console
$ cat samples/funds.txt
Food
General
School
Water
```

### 2. Save each payout as a file

Put the processor's lines for one deposit into [this layout](#the-payout-file), and keep all the files in
one folder. In January, one donor divided a gift between two funds and added 3.00 to cover the fees:

```console
$ cat samples/january.csv
type,id,date,amount,gift,funds,cover
deposit,po_1,2027-01-04,138.21,,,
gift,g1,,103.00,,Water=60%;School=40%,3.00
fee,f1,,-3.29,g1,,
gift,g2,,50.00,,,
fee,f2,,-1.50,,,
reserve,h1,,-10.00,,,
```

### 3. Post it

To *post* a file is to have the program write its entry. Name the file first, and then give the older ones
after `--earlier`, so that a refund can be traced to its gift. The program remembers nothing between
runs, so **give every earlier file each time.**

```console
$ tmp/payout-journal samples/february.csv --funds samples/funds.txt --earlier samples/january.csv
!TRNS	TRNSTYPE	DATE	ACCNT	CLASS	AMOUNT	DOCNUM	MEMO
!SPL	TRNSTYPE	DATE	ACCNT	CLASS	AMOUNT	DOCNUM	MEMO
!ENDTRNS
TRNS	GENERAL JOURNAL	02/01/2027	Checking		42.38	po_2	Deposit po_2
SPL	GENERAL JOURNAL	02/01/2027	Donations	Food	-50.00	po_2	Gifts
SPL	GENERAL JOURNAL	02/01/2027	Processing Fees	Food	1.64	po_2	Processing fees
SPL	GENERAL JOURNAL	02/01/2027	Donations	School	-30.00	po_2	Gifts
SPL	GENERAL JOURNAL	02/01/2027	Processing Fees	School	0.98	po_2	Processing fees
SPL	GENERAL JOURNAL	02/01/2027	Donation Refunds	School	10.00	po_2	Refunds
SPL	GENERAL JOURNAL	02/01/2027	Donation Refunds	Water	15.00	po_2	Refunds
SPL	GENERAL JOURNAL	02/01/2027	Processor Reserve		-10.00	po_2	Processor's reserve: h2 released
SPL	GENERAL JOURNAL	02/01/2027	Held for Review		20.00	po_2	Held for review: refund r2 for gift g0 (no known gift)
ENDTRNS
payout-journal: deposit po_2: -20.00 held for review: refund r2 for gift g0 (no known gift)
$ echo $?
3
```

The journal is tab-delimited UTF-8, in the IIF layout of QuickBooks Desktop. A fund is a class, a credit is
negative, and a date has its month first. `--help` lists the options that rename the accounts and the
general fund to match your books.

Here one refund is traced to January's gift, and comes out of School and Water. The other names a gift
that no file has, so it's held for review. The line after the journal says so, on standard error, and the
run exits with 3.

| Exit code | Meaning |
|-|-|
| 0 | The journal was written, or `--held` found nothing waiting. |
| 1 | A payout or settlement file is wrong, names an unlisted fund, or conflicts with another. Nothing was written. |
| 2 | An option or the list of funds is wrong, or a file or folder couldn't be read or written. |
| 3 | The journal was written, and has held lines that no file settles, which standard error lists. With `--held`, the report lists some. |

From day to day, it's easiest to give `--earlier` the whole folder, even though the new file is in it too.
The `.csv` files in its subfolders are read at any depth, so you can file them by year. `--out` saves the
journal for you to import.

```console
$ tmp/payout-journal samples/february.csv --funds samples/funds.txt --earlier samples --out tmp/february.iif
payout-journal: settlement s1: refund r2 for gift g1 depends on po_2. If it was posted without po_2's file, post s1 again and replace its entry
$ echo $?
0
```

This run exits with 0, because the folder also has s1, the settlement of the held refund that step 4
describes. Since s1 depends on February's file, the run prints the warning for
[a file that turns up late](#if-a-file-turns-up-late). You needn't act on it if s1 was posted with
February's file, as it is below.

### 4. Settle what's held

`--held` writes a report of the held lines that aren't settled, in place of the journal. It covers every
file that you give, and they may all follow `--earlier`. It gives no warnings.

```console
$ tmp/payout-journal --held samples/january.csv samples/february.csv
deposit po_2: -20.00 held for review: refund r2 for gift g0 (no known gift)
total: -20.00
$ echo $?
3
```

Say that 15.00 of that refund turns out to be for gift g1, and the rest is a loss. Don't clear it by
hand in your books, since later runs wouldn't know. Write [a settlement file](#the-settlement-file):

```console
$ cat samples/settlement.csv
type,id,date,amount,gift,funds,cover
settlement,s1,2027-02-10,-20.00,,,
refund,r2,,-15.00,g1,,
refund,r2,,-5.00,,General,
```

Post it as you would a payout file. Its entry moves the money out of the review account, and February's
entry stays as it is:

```console
$ tmp/payout-journal samples/settlement.csv --funds samples/funds.txt --earlier samples
!TRNS	TRNSTYPE	DATE	ACCNT	CLASS	AMOUNT	DOCNUM	MEMO
!SPL	TRNSTYPE	DATE	ACCNT	CLASS	AMOUNT	DOCNUM	MEMO
!ENDTRNS
TRNS	GENERAL JOURNAL	02/10/2027	Held for Review		-20.00	s1	Settlement s1
SPL	GENERAL JOURNAL	02/10/2027	Donation Refunds	General	5.00	s1	Refunds
SPL	GENERAL JOURNAL	02/10/2027	Donation Refunds	School	6.00	s1	Refunds
SPL	GENERAL JOURNAL	02/10/2027	Donation Refunds	Water	9.00	s1	Refunds
ENDTRNS
```

From then on, keep it with the earlier files. The refund no longer causes exit 3, and nothing is waiting:

```console
$ tmp/payout-journal --held --earlier samples
total: 0.00
```

## Less common jobs

### If a file turns up late

An entry that you already have may then be out of date. So when you post the late file, give the later
files after `--earlier` too. On standard error, the run names each of them that has a refund or a fee
that depends on the late one. If you posted it without the late file, post it again and replace its entry.

Either file may be a deposit or a settlement. If the run posts several files, a later one gets a warning
for each that it depends on, and any of them is reason to post it again. A warning doesn't change the exit
code.

### If a late file brings the gift of a settled line

The line is then traced in its own deposit and is no longer held, so its settlement would count it twice.
Every run stops and says that it "isn't held". To put the books right:

1. Take that line, with all its pieces, out of the settlement file and any copy of it, and correct the
   settlement's amount. If no line is left, delete the file.
2. Run `--held` with all the files, the late one too. Mend each line that it refuses, until it gives a
   report. One that isn't held comes out. One whose gift has too little left needs `funds` for the rest.
3. In your books, delete the entry of each settlement whose file you deleted.
4. Post the late file, and **post again every file that's dated that day or later,** replacing its entry.
   The warnings aren't enough here: a line that you took out may have used up another gift, and no run
   can know that it was ever there.

### Closing a fund

When further gifts to a fund are to go to another, give `--close DATE:FUND=SUCCESSOR`, once for each
fund that closes. Give it in every later run too, since it also covers the `--earlier` files. Post again
any entry from that day on that was posted without it, and replace the one in your books.

Here February's gift to School goes to Water, along with its part of the fee. The run warns about s1, as
it does in step 3.

```console
$ tmp/payout-journal samples/february.csv --close 2027-02-01:School=Water --earlier samples
!TRNS	TRNSTYPE	DATE	ACCNT	CLASS	AMOUNT	DOCNUM	MEMO
!SPL	TRNSTYPE	DATE	ACCNT	CLASS	AMOUNT	DOCNUM	MEMO
!ENDTRNS
TRNS	GENERAL JOURNAL	02/01/2027	Checking		42.38	po_2	Deposit po_2
SPL	GENERAL JOURNAL	02/01/2027	Donations	Food	-50.00	po_2	Gifts
SPL	GENERAL JOURNAL	02/01/2027	Processing Fees	Food	1.64	po_2	Processing fees
SPL	GENERAL JOURNAL	02/01/2027	Donation Refunds	School	10.00	po_2	Refunds
SPL	GENERAL JOURNAL	02/01/2027	Donations	Water	-30.00	po_2	Gifts
SPL	GENERAL JOURNAL	02/01/2027	Processing Fees	Water	0.98	po_2	Processing fees
SPL	GENERAL JOURNAL	02/01/2027	Donation Refunds	Water	15.00	po_2	Refunds
SPL	GENERAL JOURNAL	02/01/2027	Processor Reserve		-10.00	po_2	Processor's reserve: h2 released
SPL	GENERAL JOURNAL	02/01/2027	Held for Review		20.00	po_2	Held for review: refund r2 for gift g0 (no known gift)
ENDTRNS
payout-journal: settlement s1: refund r2 for gift g1 depends on po_2. If it was posted without po_2's file, post s1 again and replace its entry
```

A gift that's deposited on that day or later is divided as if its donor had written the successor's name
in place of the fund's. So one that names both gives the successor both parts, before any rounding. If
the successor has closed too by then, its own successor takes the place. The gift's cover, fees and
refunds follow it. Both names are matched as a gift's are, and neither has to be in any payout file.

No balance is transferred, and a closed fund still pays the refunds and fees of the gifts that it
received. In the example, School gives back its 10.00 of January's gift. A settlement's `funds` cell is
your own choice, and is posted as written even if it names a closed fund.

The run stops with exit 2, and says why, in these cases:
- A value has another form, an impossible date, or a name that no gift could have.
- It closes the general fund, or closes any fund twice.
- A fund succeeds itself, or the closings form a circle, whatever their dates.
- You give `--funds`, and either name is missing from the list.

## The files

### The payout file

It's CSV in UTF-8, with the columns `type`, `id`, `date`, `amount`, `gift`, `funds` and `cover` in any
order. Other columns are ignored.

Every line has an `id` that no other line of its type has, in any file. An `amount` is signed by its
effect on the deposit, and the other lines have to add up to the deposit.

| `type` | What it is |
|-|-|
| `deposit` | This is the sum that reached the bank, with its `date`. A file has exactly one. |
| `gift` | This is all that the donor paid, and `cover` is the part of it that was added for fees. `funds` says where the rest goes: `Water`, `Water=60.00;School=40.00`, `Water=60%;School=40%`, or blank for the general fund. `gift` has to be blank or the line's own id, so that a fund that's typed one column early is refused. |
| `fee` | It's shared among the funds of the gift whose id is in `gift`. If that's blank, it's shared by what each fund was given in this deposit. A fee that the processor gives back is positive. |
| `refund` | It gives back all or part of the gift whose id is in `gift`. |
| `reserve` | This is money that the processor holds back (negative) or releases (positive). It belongs to no fund. |

### The settlement file

A settlement file has one `settlement` line in place of the deposit, and the others add up to it. Its id
can't be a deposit's. A day's settlements come after all its deposits, in order of id.

Each other line has the type and id of a refund or a fee that's held in a deposit of that day or earlier.
It has no cover, and fills exactly one of these:

| Column | What it does |
|-|-|
| `gift` | It posts the line as a refund or a fee of that gift, which has to be known by the settlement's date. A refund can't be for more than is left of the gift, and uses that much up. |
| `funds` | It divides the amount, without its sign, as a gift's would be. It's for a loss, or a gift that's older than your files. |

A held line may be split over several lines of one settlement. They have to add up to exactly its amount,
and none may have the opposite sign. No other settlement may have that line. A settlement that breaks a
rule stops the run with exit 1, even after `--earlier`, and standard error gives the file, the id and why.

### The list of funds

It's UTF-8 text with one fund's name on each line, commas and all, in any order. Blank lines and spaces
around a name are ignored. It has to have the general fund, and can't have any fund twice. A run
can have only one `--funds`.

A gift's fund matches a listed one whatever its case, and the journal spells it as the list does. If a
gift names any other fund, even for a part of zero, the run stops and gives the file, the line and the
name. A settlement's funds are matched in the same way. A fund that isn't used gets no line.

The list covers the `--earlier` files too, so keep a closed fund listed while any earlier file or
`--close` names it.

## Limits

### Separate runs

Nothing is remembered between runs, so their journals fit together only if you keep them alike. The
program can't warn you of the first three of these mistakes.
- **If an earlier file is left out,** a gift can be refunded twice, a fund overdrawn, or a held line
  settled twice.
- **If the general fund's or an account's option changes,** a refund can come out of a fund that never
  had its gift, or a settlement out of an account that never held its line.
- **If `--close` is left off a later run,** a refund can come out of a fund that never had the gift.
- **If a file turns up late,** a fund can be overdrawn, or a refund left held, until you post again the
  files that the run names.

### Which files are read, posted and replaced

- **Where a FILE stands decides whether it's posted.** Those before the first `--earlier` are posted, and
  those after it are only read, so `a.csv --earlier old b.csv` gives b.csv no entry.
- **A lone FILE is posted wherever it stands,** as in `--earlier old new.csv`. So if you type
  `--earlier old/*.csv` and forget the new file, and the folder has just two, the second is posted again.
  Several FILEs after `--earlier`, with none before it, are refused, except with `--held`.
- In an `--earlier` folder, hidden files and folders are skipped, and a subfolder that can't be read stops
  the run. **A link to a folder, found inside one, isn't followed,** so give that folder its own `--earlier`.
- A list of funds whose name ends in `.csv` has to stay out of `--earlier` folders and their subfolders.
  It would be read as a payout file there, and stop the run.
- `--out` refuses a name that ends in `.csv`, in any case, and any file that the run reads, whatever it's
  called. **Any other file is replaced.**

### Funds' names

- **Without a list, a typo becomes a new fund,** with no warning. `Watr` does, and so does
  `Water 60%, School 40%`, or a name with a doubled space or another kind of apostrophe.
- **Without a list, a typo in `--close` goes unnoticed.** With `Rof=Building`, Roof goes on getting gifts.
- Without a list, each fund is spelled as in the oldest file that names it. So an older file that turns up
  late can change the spelling in later entries. So can `--close`, if a gift that it moves is the first to
  name the successor.
- Wherever names are matched, with a list or without, `i`, `I`, `ı` and `İ` count as one letter, so that
  `IŞIK` is `Işık`. Other accents still count. So **`Kır` and `Kir` are one fund,** and a list can't have both.

### Amounts that aren't checked

- **A refund that's settled by `funds` uses up no gift,** and may take more from a fund than the files gave
  it. If it was really for a known gift, that gift can still be refunded in full.
- A returned fee or a released reserve is posted in full, and isn't checked against what was taken.
- A closed fund goes on paying for its old gifts, so it can be overdrawn if you've moved its balance in
  your books.
- A payout file's last line needn't end with a line break, so **a file that's cut short inside its last
  cell may be accepted.** The cut can shorten or drop a cover, which then counts as part of the gift. If
  another column is last, it can shorten an id, so that a refund or a fee is traced to the wrong gift or to
  none, or shorten a fund's name. A list refuses that name unless what's left is another listed fund, or
  is blank and so means the general fund.

### Formats and size

- The payout file is a layout of our own, in one currency, so a processor's export has to be mapped to it.
- The journal hasn't been tried in QuickBooks itself.
- A sum that overflowed would stop the program, and never give a wrong amount.
- All the files are held in memory. Three million lines took 8 seconds and 1.5 GB, and no more when 1.8
  million of them were in settlements. One refund of a gift to 40,000 funds took up to 5 seconds.

## What's proved and what's tested

What's proved holds for every input, and the compiler checks the proofs. What's tested has only been tried
on examples and on generated inputs.

Most of the proofs start from the deposits and settlements once they've been read, and end with the
entries and the `--held` report just before they're written as text. They take it as given which names
are the same fund, so **no proof catches a fund that's spelled two ways.** To `--close`, a spelling that
doesn't match is another fund, and still open.

These are proved of the entries:
- Each entry balances to the cent, and its header is its deposit or settlement. A file whose lines don't
  add up to that, or are too large to add up, is refused.
- Every deposit, settlement and line that was read counts exactly once, however often its file is given.
- Each fund is credited with its shares of the gifts and their covers. An entry has no amounts but
  those, the reserves, and the refunds and fees below.
- Every fund that has a line is the general fund, one that a gift or a settlement names, or the
  successor of one that a gift names.
- No entry that's dated on or after a fund's closing day credits it with a gift or a cover.

These are proved of refunds and fees:
- A gift is known just when one of the run's deposits has it, dated that day or earlier.
- A refund of a known gift, up to what's left of it, comes out of that gift's funds and no others.
  Counting all the run's refunds so far, those in settlements and `--earlier` files too, each fund has
  given back within a cent of its exact part, and never more than it received. That holds for the gift
  and for its cover separately.
- A fee is shared out in full. A known gift's fee falls only on that gift's funds, and fees that name
  no gift on the deposit's funds, each within a cent of its exact part. The general fund pays those if
  the deposit has no gifts.
- If every file of a run gets an entry, no fund's refunds in them come to more than its gifts and covers.
  That leaves out the refunds that are settled by `funds`.

These are proved of held lines:
- A deposit's refund is held if it has no known gift, or is for more than is left. Its fee is held if it
  names an unknown gift. A held line goes whole to the review account, and that entry charges no fund
  for it.
- A settlement has only lines that were held before it and that no other has settled. Each one's pieces
  add up to exactly what was held, and none has the opposite sign. A piece goes to its gift by the rules
  above, or to the funds that it names, and is never held again.
- `--held` lists just the held lines that no file settles, in the order they were posted. A run that
  writes its output ends as needing review (exit 3) just if one of them is in its journal or its report.
- If every file of a run gets an entry, the review account's lines and the unsettled held lines add up
  to zero. That counts a settlement's header as a line of the review account.

These are proved of reading:
- A gift's shares are what its `funds` cell says: the exact amounts, or within a cent of the
  percentages. A fund that's named twice gets both parts, and one that isn't named gets nothing, unless
  it's the general fund and the cell is blank. The cover follows those shares to within a cent.
- In that cell, an open fund's name means that fund. A closed fund's name means whatever its successor's
  does, which is always an open fund.
- A settlement's `funds` cell divides its line as a gift's would, but always among the funds as written.
- With a list, every fund in the entries is a line of the list, spelled exactly as it is there.
- Nothing is written after a file has been refused for its rows, a settlement hasn't fitted what's held,
  or two files have conflicted.

The rest is only tested, partly by comparing the written journal with a separate, slow model:
- The right files are found and get entries, and **every file and row is read into the run** as it's
  written. Good files, settlements and `funds` cells are accepted.
- Moving earlier files among subfolders changes no entry and no report.
- Two names are the same fund just when they should be.
- **A list never moves a cent.** A run that it lets through is compared with the same run without it. A
  bad list is refused, and a good one refuses just the gifts with an unlisted fund.
- The dates and names in `--close` are read as they're written, and bad closings are refused.
- **No gift is moved before its fund's closing day,** and the entries before the first closing day don't
  change.
- Nothing is written after a bad list, a bad `--close` or a file that can't be read.
- One day's deposits and settlements come in the right order, and the right fund gets an odd cent.
- The written text is right. That covers the accounts' names, the order of an entry's lines, how a fund is
  spelled with no list, the report's total, and the messages and exit codes.
- **The journals of separate runs fit together.** Posting one payout in each run gives the same amounts as
  posting them all at once, if each run has every file up to its day, and the same `--close`, general fund
  and account options.
- The warnings to post again name the right files, and posting files together loses none about the others.
- `--out` leaves the old file or the new one whatever fails, and never replaces an input or takes a name
  that ends in `.csv`.
