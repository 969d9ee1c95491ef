#!/bin/sh
# Has a relay of the built program, $PROGRAM, hold a full queue of the largest packets for each of
# three villages. It's killed twice, and their sender tracks them all.
set -eu
. "$(dirname "$0")/helpers.sh"

count=1024
relay_address=127.0.0.1:$PORT
first_address=127.0.0.1:$((PORT + 1))
second_address=127.0.0.1:$((PORT + 2))

# start_relay HOLD
start_relay() {
  "$PROGRAM" relay --listen $relay_address --in-range $first_address --in-range $second_address \
    --state state --hold "$1" --bit-rate 100000000 --airtime 1m --ack-timeout 500ms \
    --attempts 1000 --report-every 100ms >> report 2>> relay.log &
  relay=$!
}

cut_relay() {
  kill -KILL $relay
  wait $relay || true
}

# has_logged COUNT WORDS
has_logged() { [ "$(grep -c "^line [0-9]* $2\$" first.log)" = "$1" ]; }

for village in 2 3 4; do packets $village; done > first.in
touch first.log
start_relay 1h
trap 'kill -KILL $relay ${first:-} ${second:-} 2> /dev/null || true' EXIT
"$PROGRAM" village --id 1 --listen $first_address --in-range $relay_address --resend-after 100ms \
  --track < first.in 2> first.log &
first=$!
wait_for has_logged $((count * 3)) 'is held'

cut_relay
start_relay 1h
"$PROGRAM" village --id 2 --listen $second_address --in-range $relay_address --hello-every 100ms \
  < /dev/null > second.out &
second=$!
wait_for has_logged $count 'was delivered'
packets 1 > second.expected
sort second.out | cmp - second.expected

# The other two never come.
cut_relay
start_relay 1ms
wait_for has_logged $((count * 2)) 'was given up'
wait_for sh -c "test \$(grep -c '^gave up on' report) = $((count * 2))"
