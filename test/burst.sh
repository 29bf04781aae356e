#!/bin/sh
# Moves 800 observations in, oldest first, while the built program, $PROGRAM, is running. Only a real
# folder can change while it's being listed. It starts in an empty folder.
set -eu
. "$(dirname "$0")/helpers.sh"

a='15 AQEBAQEBAQEBAQEBAQEBAQEBAQEBAQEBAQEBAQEBAQE='  # Its tag is 5152.
b='15 AgICAgICAgICAgICAgICAgICAgICAgICAgICAgICAgI='  # Its tag is 9264.

is_empty() { test -z "$(ls in)"; }

# write_backlog N: writes hourly observations that have A and B, except that every Nth lacks B.
write_backlog() {
  rm -rf backlog
  mkdir backlog
  count=0
  seq 1577836800 3600 1580713200 | sed 's/^/@/' | date -u -f - +%FT%TZ | while read -r seen; do
    count=$((count + 1))
    {
      printf 'seen %s\n257 %s\n' "$seen" "$a"
      if [ $((count % $1)) != 0 ]; then echo "257 $b"; fi
      echo end
    } > "backlog/$seen.keys"
  done
}

# burst OPTION...: starts afresh, moves the backlog in, and stops once it has been applied.
burst() {
  rm -rf in moving state anchors
  mkdir in
  cp -rl backlog moving
  : > log
  "$PROGRAM" --observations in --state state --anchors anchors "$@" 2>> log &
  pid=$!
  trap 'kill $pid 2> /dev/null || true' EXIT
  wait_for grep -q 'ALARM: no key is trusted' log
  mv moving/*.keys in/
  wait_for is_empty
  kill $pid
  wait $pid 2> /dev/null || true
  if grep -m 3 -E 'late observation|a gap of' log; then exit 1; fi
}

write_backlog 48
for _ in $(seq 30); do
  burst --query-interval 25h --hold-down 2d
  test "$(trusted)" = 5152
  grep -q '^; key 9264: add_pending since 2020-02-02T00:00:00' anchors
done

write_backlog 801
for _ in $(seq 20); do
  burst --query-interval 90m
  test "$(trusted)" = '5152 9264'
done
