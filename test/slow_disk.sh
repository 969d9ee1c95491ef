#!/bin/sh
# Has ten villages each track 50 lines through a relay of the built program, $PROGRAM, whose syncs
# take 20 ms.
set -eu
. "$(dirname "$0")/helpers.sh"
wait_seconds=90

villages=$(seq 10)
count=50
relay_address=127.0.0.1:$PORT

slowly() {
  exec strace -f --seccomp-bpf -o sync.log -e trace=fsync -e inject=fsync:delay_exit=20000 "$@"
}

if ! (slowly true) 2> /dev/null; then
  echo "strace can't slow the disk here" > "$SKIP_FILE"
  exit 0
fi

# Other scripts have the next ports, so each village has a loopback address of its own.
address_of() { echo "127.0.0.$(($1 + 1)):$PORT"; }
has_all_endings() { [ "$(cat village*.log | grep -c '^line [0-9]* was')" = $((count * 10)) ]; }

in_range=$(for village in $villages; do echo "--in-range $(address_of $village)"; done)
slowly sh -c 'echo $$ > relay.pid; exec "$@"' sh "$PROGRAM" relay --listen $relay_address \
  $in_range --state state --hold 1h --bit-rate 57600 --wake-margin 65ms > report 2> relay.log &
tracer=$!
running=
trap 'kill -KILL $(cat relay.pid) $running 2> /dev/null || true' EXIT
wait_for grep -qs listening relay.log

# They all listen before any sends, so that no broadcast is lost.
for village in $villages; do
  (wait_for test -e go; seq -f "$((village % 10 + 1)) line %g" $count) |
    "$PROGRAM" village --id $village --listen "$(address_of $village)" --in-range $relay_address \
      --track > village$village.out 2> village$village.log &
  running="$running $!"
  wait_for grep -qs listening village$village.log
done

touch go
wait_for has_all_endings
kill -TERM "$(cat relay.pid)" $running
for process in $tracer $running; do wait $process; done
trap - EXIT

cat report
test "$(cat village*.out | wc -l)" = $((count * 10))
if grep -v '^saved=' report; then exit 1; fi
tail -n 1 report | grep -q ' broadcasts=500 .* taken=500 delivered=500 given_up=0 queued=0'
