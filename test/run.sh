#!/bin/sh
# Runs the built program, $PROGRAM, on real files, links and devices.
set -eu

# Runs a command, saves what it prints in the files out and err, and checks its exit code.
exits_with() {
  wanted=$1
  shift
  got=0
  "$@" > out 2> err || got=$?
  [ "$got" = "$wanted" ] || { echo "$*: exited with $got, not $wanted: $(cat err)"; exit 1; }
}

mkdir payouts
header=type,id,date,amount,gift,funds,cover
printf '%s\n' $header deposit,d1,2027-01-04,100,,, 'gift,g1,,100,,Water=60%;School=40%,' > payouts/1.csv
printf '%s\n' $header deposit,d2,2027-02-01,-25,,, refund,r1,,-25,g1,, > payouts/2.csv
tr '|' '\t' > expected <<'END'
!TRNS|TRNSTYPE|DATE|ACCNT|CLASS|AMOUNT|DOCNUM|MEMO
!SPL|TRNSTYPE|DATE|ACCNT|CLASS|AMOUNT|DOCNUM|MEMO
!ENDTRNS
TRNS|GENERAL JOURNAL|02/01/2027|Checking||-25.00|d2|Deposit d2
SPL|GENERAL JOURNAL|02/01/2027|Donation Refunds|School|10.00|d2|Refunds
SPL|GENERAL JOURNAL|02/01/2027|Donation Refunds|Water|15.00|d2|Refunds
ENDTRNS
END

exits_with 0 "$PROGRAM" payouts/2.csv --earlier payouts
diff expected out
exits_with 0 "$PROGRAM" payouts/2.csv --earlier payouts/1.csv --out journal.iif
diff expected journal.iif

exits_with 3 "$PROGRAM" payouts/2.csv
grep -qF 'held for review: refund r1 for gift g1' err

# An input is safe from --out under any name.
ln -s payouts/1.csv link.iif
exits_with 2 "$PROGRAM" payouts/2.csv --earlier payouts --out link.iif
grep -qF 'would overwrite this input' err
grep -qF gift,g1 payouts/1.csv

# A link to a folder is followed on the command line, but not inside an --earlier folder.
mkdir -p filed/2027/jan filed/.hidden
cp payouts/1.csv filed/.hidden/1.csv
ln -s ../.hidden filed/2027/inside
ln -s ../.hidden filed/2027/inside.csv
ln -s ../../payouts filed/2027/outside
ln -s .. filed/2027/circle
exits_with 3 "$PROGRAM" payouts/2.csv --earlier filed
exits_with 0 "$PROGRAM" payouts/2.csv --earlier filed/2027/inside
diff expected out

# A link to a file may lead out of its subfolder, but not out of the whole folder.
ln -s ../../.hidden/1.csv filed/2027/jan/1.csv
exits_with 0 "$PROGRAM" payouts/2.csv --earlier filed
diff expected out
exits_with 2 "$PROGRAM" payouts/2.csv --earlier filed/2027
grep -qF 'filed/2027/inside.csv: access is denied' err
rm filed/2027/inside.csv
exits_with 2 "$PROGRAM" payouts/2.csv --earlier filed/2027
grep -qF 'filed/2027/jan/1.csv: access is denied' err

# A file is found however deep it is, and is safe from --out there too.
deep=deep$(printf '/a%.0s' $(seq 200))
mkdir -p "$deep"
cp payouts/1.csv "$deep/1.csv"
exits_with 0 "$PROGRAM" payouts/2.csv --earlier deep
diff expected out
ln -s "$deep/1.csv" deep.iif
exits_with 2 "$PROGRAM" payouts/2.csv --earlier deep --out deep.iif
grep -qF "$deep/1.csv: --out would overwrite this input" err

# The list of funds is safe from --out, and refuses a gift to any other fund.
printf '%s\n' General School Water > funds.txt
exits_with 0 "$PROGRAM" payouts/2.csv --earlier payouts --funds funds.txt
diff expected out
ln -s funds.txt list.iif
exits_with 2 "$PROGRAM" payouts/1.csv --funds funds.txt --out list.iif
grep -qF 'funds.txt: --out would overwrite this input' err
grep -qx Water funds.txt
sed s/Water/Watr/ payouts/1.csv > typo.csv
exits_with 1 "$PROGRAM" typo.csv --funds funds.txt
grep -qF 'typo.csv: line 3: "Watr"' err

[ ! -c /dev/full ] || exits_with 2 sh -c '"$PROGRAM" payouts/1.csv > /dev/full'
