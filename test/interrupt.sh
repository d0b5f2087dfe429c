#!/bin/sh
# Stops a deal with a signal while it's copying, and checks that it leaves nothing behind.
set -eu

mkdir tablets
head -c 4000000 /dev/zero | split -b 2000 -a 4 - tablets/
echo placebo > labels.txt

"$PROGRAM" deal tablets --out out --key key.csv --labels labels.txt \
  --reviewers "$(seq -s , 200)" --reviews 200 &
deal=$!
while [ ! -d out/.unfinished ] && kill -0 "$deal"; do sleep 0.01; done
kill -TERM "$deal"

code=0
wait "$deal" || code=$?
test "$code" = 143
test "$(ls -A | paste -s -d " ")" = "labels.txt tablets"

# The cleanup removes its own copies, even if --out has come to name an earlier deal.
mkdir -p now earlier/out/ann
echo photo > earlier/out/ann/BBBBBBBB.jpg
ln -s now current
"$PROGRAM" deal tablets --out current/out --key key.csv --labels labels.txt \
  --reviewers "$(seq -s , 200)" --reviews 200 &
deal=$!
while [ ! -d now/out/.unfinished ] && kill -0 "$deal"; do sleep 0.01; done
ln -sfn earlier current
kill -TERM "$deal"

code=0
wait "$deal" || code=$?
test "$code" = 143
test -f earlier/out/ann/BBBBBBBB.jpg
test -z "$(ls -A now/out)"
