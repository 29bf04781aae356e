#!/bin/sh
# Gives the built program, $PROGRAM, a year's backlog of hourly observations, and then files of the
# largest size. It starts in an empty folder.
set -eu

# Runs the program until it has emptied the folder, for a minute at most.
catch_up() {
  "$PROGRAM" --observations in --state state --anchors anchors "$@" 2>> log &
  pid=$!
  trap 'kill $pid 2> /dev/null || true' EXIT
  for _ in $(seq 600); do
    if [ -z "$(ls in)" ]; then break; fi
    sleep 0.1
  done
  kill $pid
  wait $pid || true
  test -z "$(ls in)" || { tail log; exit 1; }
}

mkdir in
seq 1577836800 3600 1609372800 | sed 's/^/@/' | date -u -f - +%FT%TZ | while read -r seen; do
  printf 'seen %s\n257 8 AAE=\n256 8 AAI=\nend\n' "$seen" > "in/$seen.keys"
done
catch_up --query-interval 1h
test "$(grep -c DNSKEY anchors)" = 1
test "$(grep -c 'key changed state' log)" = 2

# Each of these has 95,000 keys, in just under 1 MiB.
seq 0 94999 | awk '
  BEGIN { digits = "ABCDEFGHIJKLMNOPQRSTUVWXYZabcdefghijklmnopqrstuvwxyz0123456789+/" }
  function digit(n) { return substr(digits, int(n) % 64 + 1, 1) }
  { print "257 8 A" digit($1 / 4096) digit($1 / 64) digit($1) }
' > keys
for day in 1 2; do
  { echo "seen 2021-01-0${day}T00:00:00Z"; cat keys; echo end; } > "in/$day.keys"
  catch_up --query-interval 24h --hold-down 24h
done
test "$(grep -c DNSKEY anchors)" = 95001

cp state/state.json backup

# An anchor file with 95,000 more keys, while a file that revokes the first 95,000 is waiting.
{ echo "seen 2021-01-03T00:00:00Z"; sed 's/^257/385/' keys; echo end; } > in/3.keys
sed 's/^257 8/. IN DNSKEY 257 3 10/' keys >> anchors
"$PROGRAM" --observations in --state state --anchors anchors --query-interval 24h --adopt \
  > outcomes 2>> log
test "$(grep -c ': revoked' outcomes)" = 95000
test "$(grep -c ': adopted' outcomes)" = 95000
test "$(grep -c DNSKEY anchors)" = 95001

# The newest state accounts for all of those revocations, and the one from before them is refused.
catch_up --query-interval 24h
cp backup state/state.json
status=0
timeout 60 "$PROGRAM" --observations in --state state --anchors anchors --query-interval 24h \
  2> refusal || status=$?
test $status = 1
grep -q 'the state is older than the anchor file' refusal

# So many keys share every tag. So this starts afresh with the trusted ones, of which just one has
# the tag 1034, and forgets that.
{ grep DNSKEY anchors | grep -v '; key 1034$'; echo '. IN DNSKEY 257 3 8 AAE='; } > records
mv records anchors
rm -r state
"$PROGRAM" --observations in --state state --anchors anchors --query-interval 24h --adopt \
  > outcomes 2>> log
grep -Ev '; key 1034(:|$)' anchors > expected
cp anchors behind

# The second time, it finds the anchor file as a kill would have left it.
for _ in 1 2; do
  cp behind anchors
  "$PROGRAM" --observations in --state state --anchors anchors --query-interval 24h --forget 1034 \
    > outcomes 2>> log
  test "$(cat outcomes)" = 'key 1034: forgotten'
  cmp anchors expected
done
