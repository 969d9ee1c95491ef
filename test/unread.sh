#!/bin/sh
# Runs the built program, $PROGRAM, with its output going to a full pipe that nobody is reading.
set -eu
. "$(dirname "$0")/helpers.sh"
wait_seconds=20

relay_address=127.0.0.1:$PORT
first_address=127.0.0.1:$((PORT + 1))
second_address=127.0.0.1:$((PORT + 2))
unreachable="[::1]:$PORT"  # Each frame for this address makes a line in the log.

# stop PROCESS CODE: stops the process, which has to exit with that code.
stop() {
  kill -TERM "$1"
  code=0
  wait "$1" || code=$?
  [ $code = "$2" ] || { echo "it exited with $code"; exit 1; }
}

mkfifo full
exec 3<> full
dd if=/dev/zero of=full bs=4096 oflag=nonblock 2> /dev/null || true
trap 'kill -KILL ${relay:-} ${first:-} ${second:-} 2> /dev/null || true' EXIT

echo "an unread log holds up neither the relay nor a village"
"$PROGRAM" relay --listen $relay_address --in-range "$unreachable" --in-range $first_address \
  --in-range $second_address --ack-timeout 100ms --attempts 1000 > full 2> full &
relay=$!
printf 'a bad line\n2 salt\n' | "$PROGRAM" village --id 1 --listen $first_address \
  --in-range "$unreachable" --in-range $relay_address --resend-after 100ms 2> full &
first=$!
"$PROGRAM" village --id 2 --listen $second_address --in-range $relay_address \
  < /dev/null > second.out 2> full &
second=$!
wait_for grep -qs '1 salt' second.out
kill -KILL $relay $first $second
wait

echo "a village whose output is unread acknowledges nothing, and exits with 1 when it's stopped"
"$PROGRAM" village --id 2 --listen $second_address --in-range $relay_address \
  < /dev/null > full 2> second.log &
second=$!
wait_for grep -qs listening second.log
"$PROGRAM" relay --listen $relay_address --in-range $second_address --ack-timeout 1s --attempts 1 \
  > report &
relay=$!
echo '2 rice' | "$PROGRAM" village --id 1 --listen $first_address --in-range $relay_address \
  --resend-after 100ms &
first=$!
wait_for grep -qs 'gave up on packet 0 from 1 to 2' report
stop $second 1
kill -KILL $relay $first
wait

echo "a relay that can't print its last totals exits with 1"
"$PROGRAM" relay --listen $relay_address --in-range $first_address > full 2> relay.log &
relay=$!
wait_for grep -qs listening relay.log
stop $relay 1
