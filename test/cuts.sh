#!/bin/sh
# Sends 1,500 packets of the largest size through a relay of the built program, $PROGRAM,
# which has --state and is killed again and again.
set -eu
. "$(dirname "$0")/helpers.sh"

count=1500
relay_address=127.0.0.1:$PORT
first_address=127.0.0.1:$((PORT + 1))
second_address=127.0.0.1:$((PORT + 2))

start_relay() {
  "$PROGRAM" relay --listen $relay_address --in-range $first_address --in-range $second_address \
    --state state --bit-rate 100000000 --airtime 1m --max-wait 0s --attempts 1000 \
    --report-every 100ms > report 2>> relay.log &
  relay=$!
}

cut_relay() {
  for _ in 1 2 3 4 5; do
    sleep 0.1
    kill -KILL $relay
    wait $relay || true
    start_relay
  done
}

has_all_lines() { [ "$(wc -l < second.out)" -ge $count ]; }
is_settled() { tail -n 1 report | grep -q "given_up=0 queued=0"; }

packets 2 > first.in
touch second.out
start_relay
trap 'kill -KILL $relay ${first:-} ${second:-} 2> /dev/null || true' EXIT
"$PROGRAM" village --id 1 --listen $first_address --in-range $relay_address --resend-after 100ms \
  < first.in &
first=$!

# Village 2 is off at first, so it gets only what the relay has saved of those broadcasts.
cut_relay
"$PROGRAM" village --id 2 --listen $second_address --in-range $relay_address \
  < /dev/null > second.out &
second=$!
cut_relay
wait_for has_all_lines
wait_for is_settled

packets 1 > second.expected
sort second.out | cmp - second.expected
if grep damaged relay.log; then exit 1; fi

bytes=$(cat state/* | wc -c)
echo "the state has $bytes bytes"
test "$bytes" -lt 50000
