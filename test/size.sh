#!/bin/sh
# Runs the built program on 1,000 payouts with 300,000 lines in all: by themselves, with a list of
# 100,000 funds, with half of them as earlier files in subfolders, and with a chain of 5,001 closings
# and then a circle. Set GIFTS for more gifts in each payout.
set -eu

mkdir payouts
awk -v gifts="${GIFTS:-100}" '
  function cents(day, n) { return 1000 + (day * 7919 + n * 104729) % 9000 }
  function line(type, id, amount, rest) {
    printf "%s,%s,,%.2f,%s\n", type, id, amount / 100, rest > file
    total += amount
  }
  BEGIN {
    for (day = 0; day < 1000; day++) {
      file = "payouts/" day ".csv"
      total = 0
      print "type,id,date,amount,gift,funds,cover" > file
      for (n = 0; n < gifts; n++) {
        if (day < 998) line("gift", day "-" n, cents(day, n), ",A=33.3%;B=11.7%;F" n % 20 "=55%,0.59")
        if (day >= 1 && day < 999) line("refund", "a" day "-" n, -777, (day - 1) "-" n ",,")
        if (day >= 2) line("refund", "b" day "-" n, 777 - cents(day - 2, n), (day - 2) "-" n ",,")
      }
      date = sprintf("%d-%02d-%02d", 2020 + int(day / 336), 1 + int(day / 28) % 12, 1 + day % 28)
      printf "deposit,d%d,%s,%.2f,,,\n", day, date, total / 100 > file
      close(file)
    }
  }'

start=$(date +%s)
"$PROGRAM" payouts/*.csv > journal.iif
echo "1,000 payouts took $(( $(date +%s) - start )) s"

# Every gift is later refunded in two pieces, so each fund has to end with nothing.
awk -F '\t' '
  $1 == "TRNS" || $1 == "SPL" {
    cents = $6
    sub(/\./, "", cents)
    balance += cents
    by_fund[$5] += cents
  }
  $1 == "ENDTRNS" { entries++; if (balance != 0) fault = "entry " entries " is out of balance" }
  END {
    for (fund in by_fund) if (by_fund[fund] != 0) fault = "fund " fund " ends with " by_fund[fund]
    if (entries != 1000) fault = "there are " entries " entries"
    if (fault) { print fault; exit 1 }
  }' journal.iif

# A long list of funds, nearly all of them unused, changes nothing.
awk 'BEGIN { for (n = 99999; n >= 0; n--) print "F" n; print "B\nA\nGeneral" }' > funds.txt
"$PROGRAM" payouts/*.csv --funds funds.txt > listed.iif
cmp journal.iif listed.iif

# The even days are posted, and the odd ones are filed in 70 subfolders. Each odd day has refunds of
# the day before's gifts, and so gets one warning.
"$PROGRAM" payouts/*[02468].csv --earlier payouts > flat.iif 2> flat.err
for day in $(seq 1 2 999); do
  mkdir -p "filed/$((day % 7))/$((day % 20))"
  ln "payouts/$day.csv" "filed/$((day % 7))/$((day % 20))"
done
"$PROGRAM" payouts/*[02468].csv --earlier filed > filed.iif 2> filed.err
cmp flat.iif filed.iif
cmp flat.err filed.err
[ "$(grep -c ' depends on ' filed.err)" -eq 500 ]

# A is closed halfway, and 5,000 closings lead from it to B. That's as if its donors had chosen B.
closings=$(awk 'BEGIN {
  print "--close 2021-07-01:A=C0"
  for (n = 0; n < 5000; n++) print "--close 2020-01-01:C" n "=" (n < 4999 ? "C" n + 1 : "B")
}')
start=$(date +%s)
"$PROGRAM" payouts/*.csv $closings > closed.iif
echo "With 5,001 closings they took $(( $(date +%s) - start )) s"
for day in $(seq 504 999); do
  sed 's/,A=/,B=/' "payouts/$day.csv" > moved.csv
  mv moved.csv "payouts/$day.csv"
done
"$PROGRAM" payouts/*.csv > moved.iif
cmp closed.iif moved.iif

# One more makes a circle, and the message names all 5,001 funds in it.
code=0
"$PROGRAM" payouts/0.csv $closings --close 2030-01-01:B=C0 > circle.iif 2> err || code=$?
[ "$code" = 2 ]
[ ! -s circle.iif ]
[ "$(tr ',' '\n' < err | wc -l)" -eq 5001 ]
