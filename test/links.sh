#!/bin/sh
# Names --key through links that lead nowhere until the deal has made its folders, and checks on the
# real file system that the deal is refused and leaves nothing. Then aims at an earlier deal.
set -eu

mkdir tablets
for n in 1 2 3 4; do echo "photo $n" > "tablets/$n.jpg"; done
echo placebo > labels.txt

expect_refusal() {
  ln -s "$1" later
  code=0
  message=$("$PROGRAM" deal tablets --out round1 --key later/key.csv --labels labels.txt \
    --reviewers ann,bob --reviews 1 2>&1) || code=$?
  test "$code" = 1
  echo "$message" | grep -q "$2"
  test "$(ls -A . | paste -s -d " ")" = "labels.txt later tablets"
  test "$(ls -A tablets | paste -s -d " ")" = "1.jpg 2.jpg 3.jpg 4.jpg"
  rm later
}

expect_refusal round1 "inside --out"
expect_refusal round1/.unfinished/ann "inside --out"
expect_refusal round1/../tablets "access is denied"  # The limits in package.stet stop this one.

# The earlier deal is in a folder whose name isn't UTF-8.
top=$PWD
earlier=$(printf 'earlier\377')
deal() {
  "$PROGRAM" deal "$top/tablets" --out "$1" --key "$2" --labels "$top/labels.txt" \
    --reviewers ann,bob --reviews 1
}

expect_kept_out() {
  before=$(find "$top")
  code=0
  message=$(deal "$1" "$2" 2>&1) || code=$?
  test "$code" = 1
  echo "$message" | grep -aqx ".*/ann.*, which is a reviewer's folder"
  test "$(find "$top")" = "$before"
}

deal "$earlier" key1.csv > /dev/null
mkdir "$earlier/ann/more"
ln -s "$earlier/ann/more" inner
ln -s "round2/../$earlier/ann" later
expect_kept_out round2 "$earlier/ann/key2.csv"
expect_kept_out round2 inner/../key2.csv
expect_kept_out round2 later/key2.csv
expect_kept_out inner/round2/ key2.csv
cd inner
expect_kept_out "$top/round2" key2.csv
expect_kept_out round2 "$top/key2.csv"
deal ../../round2 ../../key2.csv > /dev/null
