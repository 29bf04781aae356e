#!/bin/sh
# Gives the built program, $PROGRAM, an anchor file that it may write but not replace. The simulated
# disk doesn't enforce the sticky bit. It starts in an empty folder.
set -eu

unprivileged() { setpriv --bounding-set -all --inh-caps -all "$@"; }

touch probe
if ! { chown 4242 probe && unprivileged true && ! unprivileged chmod 600 probe; } 2> /dev/null; then
  echo 'it needs to give files away, and then to drop its privileges' > "$SKIP_FILE"
  exit 0
fi

# holddown HOW OPTION...: runs it by way of `env` or `unprivileged`, and sets $status.
holddown() {
  launcher=$1
  shift
  status=0
  $launcher timeout 10 "$PROGRAM" --observations in --state state --anchors "$anchors" \
    --query-interval 25h --hold-down 2d "$@" > outcomes 2> log || status=$?
}

# prepare FILE_OWNER FOLDER_OWNER FOLDER_MODE: adopts 5152 and 9264.
prepare() {
  rm -rf in etc state
  mkdir in etc
  printf '. IN DNSKEY 257 3 15 %s\n' AQEBAQEBAQEBAQEBAQEBAQEBAQEBAQEBAQEBAQEBAQE= \
    AgICAgICAgICAgICAgICAgICAgICAgICAgICAgICAgI= > etc/anchors
  holddown env --adopt
  chown "$1:$(id -g)" etc/anchors
  chown "$2:$(id -g)" etc
  chmod 660 etc/anchors
  chmod "$3" etc
}

files() { ls -Ai etc state; cat etc/anchors state/state.json; }

# expect_refusal HOW
expect_refusal() {
  files > before
  for options in '--forget 9264' --adopt ''; do
    holddown "$1" $options
    files | cmp - before
    test $status = 1
    test ! -s outcomes
    grep -q etc/anchors log
  done
}

# expect_forgotten HOW
expect_forgotten() {
  holddown "$1" --forget 9264
  test $status = 0 || { cat log; exit 1; }
  test "$(grep -c 9264 etc/anchors)" = 0
}

anchors=etc/anchors
ln -s etc/anchors link
prepare 4242 4242 1770
expect_refusal unprivileged
chmod -t etc
expect_forgotten unprivileged

# Whoever owns what, it refuses just when the system would refuse to rename a file over that one.
for how in env unprivileged; do
  for file_owner in "$(id -u)" 4242; do
    for folder_owner in "$(id -u)" 4242; do
      for mode in 770 1770 550 1550; do
        for anchors in etc/anchors link; do
          echo "$how, $file_owner's file, $folder_owner's folder of mode $mode, as $anchors"
          prepare "$file_owner" "$folder_owner" "$mode"
          expectation=expect_refusal
          if $how sh -c 'cp etc/anchors etc/new && mv etc/new etc/anchors' 2> /dev/null; then
            expectation=expect_forgotten
          fi

          prepare "$file_owner" "$folder_owner" "$mode"
          $expectation $how
        done
      done
    done
  done
done
