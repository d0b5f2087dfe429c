#!/bin/sh
# Runs the built program, $PROGRAM, on a small tree: deals it, checks the copies and unblinds them.
set -eu

mkdir -p tablets/active tablets/placebo
for n in 1 2 3; do
  echo "photo a$n" > "tablets/active/$n.jpg"
  echo "photo p$n" > "tablets/placebo/$n.jpg"
done
echo "photo of PLACEBO" > tablets/placebo/4.jpg
echo placebo > labels.txt

"$PROGRAM" deal tablets --out round1 --key key.csv --labels labels.txt \
  --reviewers ann,bob,cy --reviews 2 --repeats 1 --exact > report
grep -qx '6 samples dealt, 1 held back, 0 skipped' report
test "$(ls round1/*/*.jpg | wc -l)" = 15

tail -n +2 key.csv | while IFS=, read -r code reviewer sample _ digest; do
  cmp "tablets/$sample" "round1/$reviewer/$code.jpg"
  echo "$digest  tablets/$sample" | sha256sum --check --quiet
done

for reviewer in ann bob cy; do
  sed '2,$s/$/pass/' "round1/$reviewer/grades.csv" > "$reviewer.csv"
done
"$PROGRAM" unblind key.csv ann.csv bob.csv cy.csv > results.csv 2> report
test "$(grep -c ',pass$' results.csv)" = 15
grep -qx 'ann: 5 of 5 graded, and 1 of 1 repeats agree' report
