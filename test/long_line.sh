#!/bin/sh
# Gives a village of the built program, $PROGRAM, a line of 500 MB and then a good one.
set -eu
. "$(dirname "$0")/helpers.sh"

first_address=127.0.0.1:$PORT
second_address=127.0.0.1:$((PORT + 1))

"$PROGRAM" village --id 2 --listen $second_address --in-range $first_address \
  < /dev/null > second.out 2> second.log &
second=$!
trap 'kill -KILL $second ${first:-} 2> /dev/null || true' EXIT
wait_for grep -qs listening second.log

{ printf '2 '; head -c 500000000 /dev/zero | tr '\0' a; printf '\n2 rice\n'; } |
  "$PROGRAM" village --id 1 --listen $first_address --in-range $second_address 2> first.log &
first=$!

wait_for grep -qsx '1 rice' second.out
wait_for grep -qs "line 1 wasn't sent" first.log
if [ ! -e /proc/$first/status ]; then
  echo "there's no /proc to read its memory from" > "$SKIP_FILE"
  exit 0
fi

peak_kb=$(awk '/^VmHWM:/ { print $2 }' /proc/$first/status)
echo "it used $peak_kb KB"
test "$peak_kb" -lt 50000
