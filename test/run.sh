#!/bin/sh
# Runs the built program, $PROGRAM, with real files and signals. It starts in an empty folder.
set -eu
. "$(dirname "$0")/helpers.sh"

old='15 l02Woi0iS8Aa25FQkUd9RMzZHJpBoRQwAQEX1SxZJA4='  # Its tag is 3613.
new='15 zPnZ/QwEe7S8C5SPz2OfS5RR40ATk2/rYnE9xHIEijs='  # Its tag is 35217.
spare='AQEBAQEBAQEBAQEBAQEBAQEBAQEBAQEBAQEBAQEBAQE='   # Its tag is 5152.

start() {
  "$PROGRAM" --observations in --state state --anchors anchors --query-interval 25h 2>> log &
  pid=$!
}

adopt() {
  "$PROGRAM" --observations in --state state --anchors anchors --query-interval 25h --adopt 2>> log
}

forget() {
  "$PROGRAM" --observations in --state state --anchors anchors --query-interval 25h --forget "$1" \
    2>> log
}

# observation DAY KEY...: prints an observation from that many days into 2020.
observation() {
  echo "seen $(date -u -d "2020-01-01 + $1 days" +%FT%TZ)"
  shift
  printf '%s\n' "$@" end
}

# observe FIRST_DAY LAST_DAY KEY...: drops one for each day, and waits for them to be taken.
observe() {
  first=$1 last=$2
  shift 2
  for day in $(seq "$first" "$last"); do
    observation "$day" "$@" > in/.new
    mv in/.new "in/$day.keys"
  done
  wait_for test ! -e "in/$last.keys"
}

mkdir in
start
trap 'kill $pid 2> /dev/null || true' EXIT

observe 0 29 "257 $old"
test ! -e anchors
grep -q 'ALARM: no key is trusted' log
observe 30 30 "257 $old"
test "$(trusted)" = 3613

# These dates are old, so they count as a silence too.
wait_for grep -q 'ALARM: observations have stopped' log

# The hold-down survives a kill.
observe 31 45 "257 $old" "257 $new"
kill -KILL $pid
wait $pid || true
start
observe 46 60 "257 $old" "257 $new"
test "$(trusted)" = 3613

# A file that's written in place isn't taken until it's whole.
observation 61 "257 $old" "257 $new" > whole
{ head -n 2 whole; sleep 0.5; tail -n +3 whole; } > in/slow.keys
wait_for test ! -e in/slow.keys
test "$(trusted)" = "3613 35217"

# A file can arrive as a hard link too.
observation 62 "385 $old" "257 $new" > linked
ln linked in/linked.keys
wait_for test ! -e in/linked.keys
test "$(trusted)" = 35217

# A named pipe doesn't block it.
mkfifo in/pipe.keys
wait_for test -p in/rejected/pipe.keys

# Revoking the last key raises the alarm, and leaves the anchor file alone.
cp anchors before
: > log
observe 63 63 "257 $old" "385 $new"
grep -q 'ALARM: no key is trusted' log
cmp anchors before

# It won't adopt while it's running.
echo ". IN DNSKEY 257 3 15 $spare" >> anchors
status=0
adopt || status=$?
test $status = 1
grep -q 'another holddown' log

# It stops when there's nothing left to watch.
mv in elsewhere
status=0
wait $pid || status=$?
test $status = 1
grep -q 'moved or removed' log

# It also stops when an empty folder is made again, which Linux doesn't report.
mkdir in
: > log
start
wait_for grep -q 'ALARM: no key is trusted' log
sleep 0.5
rmdir in
mkdir in
wait_for grep -q 'moved or removed' log
status=0
wait $pid || status=$?
test $status = 1

# Once it has stopped, the key that was added by hand is adopted, and the revoked one isn't.
adopt > outcomes
printf 'key 35217: revoked\nkey 5152: adopted\n' | cmp - outcomes
test "$(trusted)" = 5152

# The only trusted key can't be forgotten.
cp anchors before
status=0
forget 5152 || status=$?
test $status = 1
cmp anchors before

# The revoked keys can, and that leaves nothing about them.
{ forget 3613; forget 35217; } > outcomes
printf 'key 3613: forgotten\nkey 35217: forgotten\n' | cmp - outcomes
test "$(grep '^; key' anchors)" = '; key 5152: valid (adopted)'
