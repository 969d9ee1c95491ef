# What the scripts share. It has no #! line, so it isn't run as a test.

# A script may set its own.
wait_seconds=60

# wait_for TEST...: waits up to $wait_seconds for the test to pass.
wait_for() {
  for _ in $(seq $((wait_seconds * 10))); do
    if "$@"; then return; fi
    sleep 0.1
  done
  echo "still not true: $*"
  exit 1
}

# packets VILLAGE [FILLER]: prints $count lines for that village, with 1,024 bytes of text each.
packets() { seq -f "$1 %08g$(printf '%1016s' '' | tr ' ' "${2:-a}")" "$count"; }
