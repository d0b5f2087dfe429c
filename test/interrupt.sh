#!/bin/sh
# Stops a deal with a signal while it's copying, and checks that it leaves nothing behind.
set -eu

mkdir tablets
head -c 4000000 /dev/zero | split -b 2000 -a 4 - tablets/
echo placebo > labels.txt

# Starts a long deal into the folder $1, and waits until it's copying. A shell's background jobs
# ignore Ctrl-C unless that's reset.
start_deal() {
  env --default-signal "$PROGRAM" deal tablets --out "$1" --key key.csv --labels labels.txt \
    --reviewers "$(seq -s , 200)" --reviews 200 &
  deal=$!
  while [ ! -d "$1/.unfinished" ] && kill -0 "$deal"; do sleep 0.01; done
}

# Sends the signal with the number $1, and expects the deal to end by it.
stop_deal() {
  kill "-$1" "$deal"
  code=0
  wait "$deal" || code=$?
  test "$code" = $((128 + $1))
}

for signal in 1 2 15; do  # HUP, INT and TERM
  start_deal out
  stop_deal "$signal"
  test "$(ls -A | paste -s -d " ")" = "labels.txt tablets"
done

# The cleanup removes its own copies, even if --out has come to name an earlier deal.
mkdir -p now earlier/out/ann
echo photo > earlier/out/ann/BBBBBBBB.jpg
ln -s now current
start_deal current/out
ln -sfn earlier current
stop_deal 15
test -f earlier/out/ann/BBBBBBBB.jpg
test -z "$(ls -A now/out)"
