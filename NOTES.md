# Notes

## Open questions
- **Which processor?** SPEC.md names none, so the payout file is a CSV layout of our own, with one
  deposit to a file. A real export has to be mapped to it.
- **Which bookkeeping program?** "Tab-delimited, a header followed by lines" is taken to mean the IIF
  layout of QuickBooks Desktop, with each fund as a class.

## Rules that must always hold
1. Every journal entry balances to the cent.
2. Every entry agrees with its deposit. A file whose lines don't explain its deposit gets no entry.
3. Every cent of a gift goes to the funds that the donor chose.
4. A refund comes out of the funds that received the gift, in the same proportions, however many
   pieces it comes in. No fund gives back more than it received.
5. A refund with no known gift is held for review, and touches no fund.
6. A fee is shared out in full, and a gift's fee falls only on that gift's funds.
7. No deposit, gift or refund is counted twice in a run.
