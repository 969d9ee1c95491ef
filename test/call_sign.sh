#!/bin/sh
# Has a relay of the built program, $PROGRAM, send the longest call sign as often as it may, while
# the largest packets keep its radio busy for over four seconds.
set -eu
. "$(dirname "$0")/helpers.sh"

count=1024
call_sign=ABCDEFGHIJKLM/-0
relay_address=127.0.0.1:$PORT
first_address=127.0.0.1:$((PORT + 1))
second_address=127.0.0.1:$((PORT + 2))

packets 2 > first.in
"$PROGRAM" village --id 2 --listen $second_address --in-range $relay_address \
  < /dev/null > second.out 2> second.log &
second=$!
trap 'kill $second ${relay:-} ${first:-} 2> /dev/null || true' EXIT
wait_for grep -qs listening second.log

started=$(date +%s)
"$PROGRAM" relay --listen $relay_address --in-range $first_address --in-range $second_address \
  --call-sign $call_sign --identify-every 1s --max-wait 0s --bit-rate 2000000 --airtime 1m \
  --report-every 100ms > report 2> relay.log &
relay=$!
wait_for grep -qs listening relay.log
"$PROGRAM" village --id 1 --listen $first_address --in-range $relay_address < first.in &
first=$!

wait_for grep -q "delivered=$count given_up=0 queued=0" report
kill -TERM $relay $first $second
for process in $relay $first $second; do wait $process; done
trap - EXIT

packets 1 > second.expected
sort second.out | cmp - second.expected
test "$(grep '^the relay is' second.log)" = "the relay is $call_sign"

# It went again while packets were queued, and no more often than once a second.
grep -q 'queued=[1-9][0-9]* call_signs=3$' report
tail -n 1 report
test "$(tail -n 1 report | sed 's/.* call_signs=//')" -le $(($(date +%s) - started + 1))
