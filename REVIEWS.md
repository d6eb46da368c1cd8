# Reviews

## 2027-01-08, of 520baec (closing a fund)

One small bug, in how names are matched. No wrong amount, lost data or panic was found.

### What was tried
All of it on the built program.
- 4,000 drawn histories against a new model, written for this review. They had gifts, covers, fees,
  refunds, reserves, split settlements and chains of closings, with and without a list. Every amount
  matched, odd cents too, and so did `--held`'s total and count of lines. Entries before the first
  closing day didn't change, and about 14,000 bad settlements were all refused. With the files arriving
  in any order, posting again just what each run named always gave the right books.
- About 30 forms of `--close`, a circle of 300 funds, odd names and amounts, and the largest amount.
- A file cut at every byte, one given twice, two joined, a row inside a quoted cell, CRLF and a
  byte-order mark. Links, pipes, the journal fed back in, and `--out` onto an input or a device.
- Three million lines in 10,000 files with 499 closings (8 s), 300,000 refunds of one gift, 300,000
  funds, and 300,000 settled lines (about 1 s each). One refund of a gift to 40,000 funds took 5 s.

### Bug
**1. A name with a Turkish `ı` or `İ` doesn't match itself in another case, so a closed fund can get a gift.**

Run `payout-journal a.csv --close 2027-03-01:Işık=Okul`, where a.csv is:

```
type,id,date,amount,gift,funds,cover
deposit,p1,2027-03-01,100,,,
gift,g1,,100,,IŞIK,
```

- Right: Okul is credited with 100.00. `IŞIK` is `Işık` in capitals, NOTES.md says that names that
  differ only in case are one fund, and its rule 12 says that a closed fund gets no later gift.
- Seen: `IŞIK` is credited with 100.00, with exit 0 and no warning.
- Likewise `Kız` and `KIZ`, or `İzmir` and `izmir`. With no `--close`, gifts to the two spellings make
  two funds. A list that has `Işık` refuses a gift to `IŞIK`, though README.md says that a fund matches
  whatever its case, and a list that has both isn't refused. The French, German and Greek names that
  were tried matched.

### For the owner to decide
README.md or NOTES.md allows each of these. Each was tried, and gave exit 0 with no warning.
1. **`--close` is left off a later run.** A gift of 100.00 to Roof was posted to Building. Its refund,
   posted without the option, takes 100.00 from Roof, which never had it.
2. **With no list, a typo in `--close` does nothing.** With `Rof=Building`, Roof goes on getting gifts.
3. **A file is left out, or filed in a subfolder of an `--earlier` folder.** A gift is then refunded
   twice, or a held line is settled with no check against the missing settlement. If all the files are
   in `old/2027/`, `--held --earlier old` says `total: 0.00` though a refund is waiting.
4. **A closed fund pays its old gifts' refunds and fees** (the open question in NOTES.md). If its balance
   has been moved in the books, it's overdrawn.
5. **Where a FILE stands decides whether it's posted.** `a.csv --earlier old b.csv` gives b.csv no
   entry. But `--earlier a.csv b.csv` does post b.csv, and that's what `--earlier old/*.csv` becomes if
   the folder has two files and the new one is forgotten. README.md gives only the first rule.
6. **A refund that's settled by `funds` uses up no gift.** If it was really for a known gift, a second
   refund of that gift goes through: Roof received 100.00 and gave back 200.00.
7. **A file is cut inside its last cell.** A gift of 103.00 whose cover of `3.00` is cut off is posted
   as a gift of 103.00.
8. **A returned fee or a released reserve isn't checked.** A returned fee of 500.00, on a gift of 100.00
   that paid none, is credited to its fund.
9. **With no list, spelling isn't safe.** `Roof Fund` with two spaces, or `Mary's` with a curly
   apostrophe, is a second fund. A late file, or `--close …=building`, respells a fund in later entries.
