#!/bin/sh
# Runs the built program on one gift, whose 100,000 refunds are all held. A single settlement takes
# half of them, each in two pieces, and 1,000 more take all but one of the rest. Set REFUNDS for more.
set -eu

mkdir payouts
awk -v refunds="${REFUNDS:-100000}" '
  function begin(id) {
    file = "payouts/" id ".csv"
    total = 0
    print "type,id,date,amount,gift,funds,cover" > file
  }
  function line(type, id, amount, rest) {
    printf "%s,%s,,%.2f,%s\n", type, id, amount / 100, rest > file
    total += amount
  }
  function end(type, id) {
    printf "%s,%s,2027-01-04,%.2f,,,\n", type, id, total / 100 > file
    close(file)
  }
  BEGIN {
    begin("d")
    line("gift", "g", (refunds - 1) * 777, ",A=33.3%;B=11.7%;C=55%,0.59")
    for (n = 0; n < refunds; n++) line("refund", "r" n, -777, ",,")
    end("deposit", "d")

    begin("s")
    for (n = 1; n < refunds; n += 2) line("refund", "r" n, -700, "g,,")
    for (n = 1; n < refunds; n += 2) line("refund", "r" n, -77, "g,,")
    end("settlement", "s")

    for (k = 1; k <= 1000; k++) {
      begin("s" k)
      for (n = 2 * k; n < refunds; n += 2000) line("refund", "r" n, -777, "g,,")
      end("settlement", "s" k)
    }
  }'

waiting='deposit d: -7.77 held for review: refund r0 (no known gift)'

start=$(date +%s)
code=0
"$PROGRAM" payouts/*.csv > journal.iif 2> err || code=$?
echo "1,001 settlements took $(( $(date +%s) - start )) s"
[ "$code" = 3 ]
echo "payout-journal: $waiting" | diff - err

code=0
"$PROGRAM" --held --earlier payouts > report || code=$?
[ "$code" = 3 ]
printf '%s\n' "$waiting" 'total: -7.77' | diff - report

# The whole gift has gone back, and the review account has just the line that's waiting.
awk -F '\t' '
  $1 == "TRNS" || $1 == "SPL" {
    cents = $6
    sub(/\./, "", cents)
    if ($5 != "") by_fund[$5] += cents
    if ($4 == "Held for Review") held += cents
  }
  END {
    for (fund in by_fund) if (by_fund[fund] != 0) fault = "fund " fund " ends with " by_fund[fund]
    if (held != 777) fault = "the review account ends with " held
    if (fault) { print fault; exit 1 }
  }' journal.iif
