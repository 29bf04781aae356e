#!/bin/sh
# Pastes README.md's examples into one shell, twelve times, with the built program, $PROGRAM. Each
# run has to print just what README.md shows, apart from the log. It starts in an empty folder.
set -eu

# The examples are the blocks that are marked `sh`, and the other blocks are what they print.
awk '
  /^```/ { file = file ? "" : /sh$/ ? "examples" : "expected"; next }
  file { print > file }
' "$(dirname "$0")/../README.md"

mkdir out
ln -s "$PROGRAM" out/holddown
for run in $(seq 12); do
  TMPDIR=$PWD timeout 60 sh -e examples > "printed$run" 2> "log$run" &
done
wait

for run in $(seq 12); do
  diff expected "printed$run" || { cat "log$run"; exit 1; }
done
