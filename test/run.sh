#!/bin/sh
# Runs a relay and two villages of the built program, $PROGRAM, on real sockets. Each village sends
# the other thousands of packets of the largest size.
set -eu
. "$(dirname "$0")/helpers.sh"

count=3000
relay_address=127.0.0.1:$PORT
first_address=127.0.0.1:$((PORT + 1))
second_address=127.0.0.1:$((PORT + 2))

has_all_lines() { [ "$(wc -l < "$1")" -ge $count ]; }
is_settled() { tail -n 1 report | grep -q "delivered=$((count * 2)) given_up=0 queued=0"; }

packets 2 a > first.in
packets 1 b > second.in
touch first.out second.out

"$PROGRAM" relay --listen $relay_address --in-range $first_address --in-range $second_address \
  --bit-rate 100000000 --airtime 1m --report-every 100ms > report 2> relay.log &
relay=$!
trap 'kill $relay ${first:-} ${second:-} 2> /dev/null || true' EXIT
wait_for grep -qs listening relay.log

"$PROGRAM" village --id 1 --listen $first_address --in-range $relay_address < first.in > first.out &
first=$!
"$PROGRAM" village --id 2 --listen $second_address --in-range $relay_address < second.in > second.out &
second=$!

wait_for has_all_lines first.out
wait_for has_all_lines second.out
wait_for is_settled
kill -TERM $relay $first $second
for process in $relay $first $second; do wait $process; done
trap - EXIT

packets 2 b > first.expected
packets 1 a > second.expected
sort first.out | cmp - first.expected
sort second.out | cmp - second.expected

# Only the first and last few packets can lack a partner.
tail -n 1 report
saved=$(tail -n 1 report | sed 's/^saved=\([0-9]*\) .*/\1/')
test "$saved" -ge $((count * 9 / 10))
