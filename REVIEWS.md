# Reviews

## 2027-01-08, of 520baec (closing a fund)

One small bug, in how names are matched. No wrong amount, lost data or panic was found.

### What was tried
All of it on the built program.
- 4,000 drawn histories against a new model, written for this review. They had gifts, covers, fees,
  refunds, reserves, split settlements and chains of closings, with and without a list. Every amount
  matched, odd cents too, and so did `--held`'s total and count of lines. Entries before the first
  closing day didn't change, and about 14,000 bad settlements were all refused. With the files arriving
  in any order, posting again just what each run named always gave the right books.
- About 30 forms of `--close`, a circle of 300 funds, odd names and amounts, and the largest amount.
- A file cut at every byte, one given twice, two joined, a row inside a quoted cell, CRLF and a
  byte-order mark. Links, pipes, the journal fed back in, and `--out` onto an input or a device.
- Three million lines in 10,000 files with 499 closings (8 s), 300,000 refunds of one gift, 300,000
  funds, and 300,000 settled lines (about 1 s each). One refund of a gift to 40,000 funds took 5 s.

### Bug
**1. A name with a Turkish `ı` or `İ` doesn't match itself in another case, so a closed fund can get a gift.**

Run `payout-journal a.csv --close 2027-03-01:Işık=Okul`, where a.csv is:

```
type,id,date,amount,gift,funds,cover
deposit,p1,2027-03-01,100,,,
gift,g1,,100,,IŞIK,
```

- Right: Okul is credited with 100.00. `IŞIK` is `Işık` in capitals, NOTES.md says that names that
  differ only in case are one fund, and its rule 12 says that a closed fund gets no later gift.
- Seen: `IŞIK` is credited with 100.00, with exit 0 and no warning.
- Likewise `Kız` and `KIZ`, or `İzmir` and `izmir`. With no `--close`, gifts to the two spellings make
  two funds. A list that has `Işık` refuses a gift to `IŞIK`, though README.md says that a fund matches
  whatever its case, and a list that has both isn't refused. The French, German and Greek names that
  were tried matched.

### For the owner to decide
README.md or NOTES.md allows each of these. Each was tried, and gave exit 0 with no warning.
1. **`--close` is left off a later run.** A gift of 100.00 to Roof was posted to Building. Its refund,
   posted without the option, takes 100.00 from Roof, which never had it.
2. **With no list, a typo in `--close` does nothing.** With `Rof=Building`, Roof goes on getting gifts.
3. **A file is left out, or filed in a subfolder of an `--earlier` folder.** A gift is then refunded
   twice, or a held line is settled with no check against the missing settlement. If all the files are
   in `old/2027/`, `--held --earlier old` says `total: 0.00` though a refund is waiting.
4. **A closed fund pays its old gifts' refunds and fees** (the open question in NOTES.md). If its balance
   has been moved in the books, it's overdrawn.
5. **Where a FILE stands decides whether it's posted.** `a.csv --earlier old b.csv` gives b.csv no
   entry. But `--earlier a.csv b.csv` does post b.csv, and that's what `--earlier old/*.csv` becomes if
   the folder has two files and the new one is forgotten. README.md gives only the first rule.
6. **A refund that's settled by `funds` uses up no gift.** If it was really for a known gift, a second
   refund of that gift goes through: Roof received 100.00 and gave back 200.00.
7. **A file is cut inside its last cell.** A gift of 103.00 whose cover of `3.00` is cut off is posted
   as a gift of 103.00.
8. **A returned fee or a released reserve isn't checked.** A returned fee of 500.00, on a gift of 100.00
   that paid none, is credited to its fund.
9. **With no list, spelling isn't safe.** `Roof Fund` with two spaces, or `Mary's` with a curly
   apostrophe, is a second fund. A late file, or `--close …=building`, respells a fund in later entries.

## 2027-01-08, of 055727e (a second look at the same code)

One bug, in the warning to post an entry again. No run wrote a wrong amount, lost data or panicked.
The bug above is still there.

### What was tried
All of it on the built program, and chosen for what the review above left out.
- A late file that's posted in one run with others, and options that change between runs.
- 5,000 drawn gifts of any size up to the largest, to as many as 11 funds, each with a fee and refunded
  in pieces. Fees and the gift's refunds stayed within a cent, and each fund gave back just what it got.
- 40,000 drawn changes to the cells and rows of the samples. Each run was refused with nothing written,
  or balanced and agreed with `--held`.
- Odd dates, numbers and quotes, invisible characters in names, CR line ends, UTF-16 and trailing junk.
- File names that aren't UTF-8 or hold a line break, and links and a named pipe in an `--earlier` folder.
  A file replaced or rewritten during 600 runs. `--out` onto a hard link, and failing in mid-write.
- 60,000 files on the command line (under 2 s). Input, output and standard error each stalled for 75 s,
  and none of 100,000 warnings was lost.

### Bug
**1. If a late file is posted along with another, the warning can name the wrong one, and so tell the
bookkeeper to keep an entry that's out of date.**

The folder `all` has four files, each with the usual headings:

| File | Its lines |
|-|-|
| jan.csv | `deposit,jan,2027-01-04,100,,,` and `gift,g1,,100,,Water,` |
| feb1.csv | `deposit,feb1,2027-02-10,-50,,,` and `refund,r1,,-50,g1,,` |
| feb2.csv | `deposit,feb2,2027-02-20,-30,,,` and `refund,r2,,-30,g1,,` |
| mar.csv | `deposit,mar,2027-03-05,-60,,,` and `refund,r3,,-60,g1,,` |

Post jan, feb2 and mar as they arrive, each with `--earlier all`. Then feb1 turns up, so post February
again: `payout-journal all/feb1.csv all/feb2.csv --earlier all`.

- Right: the warning says to post mar again if it was posted without feb1, as it does when feb1 is posted
  alone. Only 20.00 of g1 is left by March, so r3 has to be held (rule 4 in NOTES.md).
- Seen: exit 0, and one warning, which doesn't mention feb1: `deposit mar: refund r3 for gift g1 depends
  on feb2. If it was posted without feb2's file, post mar again and replace its entry`. But mar was posted
  with feb2's file. Whoever does as it says keeps mar's entry, and Water has given back 140.00 of a gift
  of 100.00.
- Likewise if two lines depend on different files. Let feb1 have a gift g1 of 50.00, feb2 a gift g2, and
  mar a fee for g2 and then a refund of all of g1, which was held. The same command warns only that the
  fee depends on feb2. The 50.00 stays in the books' review account, while `--held` says `total: 0.00`.
- README.md's own wording is safe, since it says to post again whatever was posted without the late file.

### For the owner to decide
Each of these was tried. The numbers go on from the list above.

10. **`--general-fund` or an account's option is left off a later run.** With no list, a gift of 100.00
    that was credited to `Unrestricted` is refunded from `General`, which never had it. A line that was
    held in `Suspense` is settled out of `Held for Review`. Both give exit 0 with no warning. README.md
    says that separate runs fit together if they have the same files and `--close`, and names no other option.
11. **A gift's `gift` cell is ignored.** `gift,g1,,100,Water,,` has its fund one column early, and goes to
    the general fund with exit 0, even with a list. A fund or a cover on a line that can't have one is refused.
12. **`--out` replaces any file that the run doesn't read.** With the journal's name forgotten, as in
    `-o payouts/*.csv`, the first payout file is replaced by the journal of the rest. If `--funds` is
    given twice, the first list is ignored without a word, and `--out` can replace that too.
