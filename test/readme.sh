#!/bin/sh
# Runs each example in README.md's console blocks, and checks that it prints just what's shown there.
set -eu

project=$(dirname "$0")/..
mkdir samples tmp
cp "$project"/samples/* samples
ln -s "$PROGRAM" tmp/payout-journal

awk '/^```/ { is_example = $0 == "```console"; next } is_example' "$project/README.md" > shown
grep -q '^\$ tmp/payout-journal' shown

set +e
code=0
sed -n 's/^\$ //p' shown | while read -r command; do
  printf '$ %s\n' "$command"
  (exit "$code")  # The command may be `echo $?`.
  eval "$command" < /dev/null 2>&1
  code=$?
done > printed

diff shown printed
