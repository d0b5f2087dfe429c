#!/bin/sh
# Names --key through links that lead nowhere until the deal has made its folders, and checks on the
# real file system that the deal is refused and leaves nothing.
set -eu

mkdir tablets
for n in 1 2 3 4; do echo "photo $n" > "tablets/$n.jpg"; done
echo placebo > labels.txt

expect_refusal() {
  ln -s "$1" later
  code=0
  message=$("$PROGRAM" deal tablets --out round1 --key later/key.csv --labels labels.txt \
    --reviewers ann,bob --reviews 1 2>&1) || code=$?
  test "$code" = 1
  echo "$message" | grep -q "$2"
  test "$(ls -A . | paste -s -d " ")" = "labels.txt later tablets"
  test "$(ls -A tablets | paste -s -d " ")" = "1.jpg 2.jpg 3.jpg 4.jpg"
  rm later
}

expect_refusal round1 "inside --out"
expect_refusal round1/.unfinished/ann "inside --out"
expect_refusal round1/../tablets "access is denied"  # The limits in package.stet stop this one.
