# What the scripts share. They keep the program's log in `log`, and its anchor file in `anchors`.

# wait_for TEST...: waits up to thirty seconds for the test to pass.
wait_for() {
  for _ in $(seq 1500); do
    if "$@"; then return; fi
    sleep 0.02
  done
  echo "still not true: $*"
  tail -n 50 log
  exit 1
}

# Prints the tags of the anchor file's records, on one line.
trusted() { sed -n 's/^\. IN DNSKEY .* ; key //p' anchors | xargs; }
