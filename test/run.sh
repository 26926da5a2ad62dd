#!/bin/sh
# Tests the output and exit codes of the built program, $PROGRAM. It runs in an empty folder.
set -eu

# Runs a command, saves what it prints in the files out and err, and checks its exit code.
expect_exit() {
  expected_code=$1
  shift
  code=0
  "$@" > out 2> err || code=$?
  if [ "$code" != "$expected_code" ]; then
    echo "$*: expected exit code $expected_code, but got $code: $(cat err)"
    exit 1
  fi
}

expect_text() {
  grep -qF -- "$2" "$1" || { echo "expected '$2' in $1, but got: $(cat "$1")"; exit 1; }
}

echo 'if return' > keywords
echo 'if (n > max) return max;' > source.c
echo 'if (count > limit) return limit;' > sample
expect_exit 0 "$PROGRAM" -k keywords sample --in source.c
expect_text out 'with count -> n, limit -> max'

echo 'while (1)' > other
expect_exit 1 "$PROGRAM" -k keywords other --in source.c
expect_text out 'other:1: not found'

# A warning doesn't change the exit code, even if it can't be written.
expect_exit 0 "$PROGRAM" -k keywords -l pyton sample --in source.c
expect_text err 'no code block is marked "pyton"'
"$PROGRAM" -k keywords -l pyton sample --in source.c > out 2> /dev/full
expect_text out '1 sample: 1 up to date'

expect_exit 2 "$PROGRAM" -k keywords sample --in missing
expect_text err 'no such file or folder'

ln -s sample link
expect_exit 2 "$PROGRAM" -k keywords sample --in link
expect_text err 'both a sample and a source'

# A pipe can't be read again to show a drift.
echo 'if (count > limit) return limit + 1;' > stale
mkfifo pipe
cat source.c > pipe &
expect_exit 1 "$PROGRAM" -k keywords stale --in other pipe
expect_text out 'pipe:1:24 has ;'

# One core opens the pipe after it has read the file, which then changes before it's read again.
cp source.c changing.c
{ echo '// more' >> changing.c; } > pipe &
expect_exit 2 env STET_CORES=1 "$PROGRAM" -k keywords stale --in changing.c pipe
expect_text err 'changing.c'

# The same goes for a change that keeps the file's size and time, as `cp -p` may.
for changed in 'if (n < max) return max + 1;' 'if (n > max) return max + 1;'; do
  echo 'if (n > max) return max + 2;' > changing.c
  touch -r source.c changing.c
  { echo "$changed" > changing.c; touch -r source.c changing.c; } > pipe &
  expect_exit 2 env STET_CORES=1 "$PROGRAM" -k keywords stale --in changing.c pipe
  expect_text err 'changing.c'
done

# Nor does any of the three searches for an origin go on in a text that has lost tokens. The windows
# of the last sample are boilerplate, so only the last resort finds it.
printf 'if (count > limit)\n...\nreturn limit + 1;\n' > shortened
echo '1 2 3 4 5 6 7 8 9' > common
for window in '5 6 7 8' '4 5 6 7' '3 4 5 6' '2 3 4 5' '1 2 3 4'; do
  yes "$window ;" | head -n 256
done > boilerplate

for sample in stale shortened common; do
  echo 'if (n > max) return max; 1 2 3 4 5 6 7 8' > changing.c
  expect_exit 1 "$PROGRAM" -k keywords --gap ... "$sample" --in boilerplate changing.c
  expect_text out 'comes from changing.c'
  { echo 'if (n' > changing.c; } > pipe &
  expect_exit 2 env STET_CORES=1 "$PROGRAM" -k keywords --gap ... "$sample" --in boilerplate changing.c pipe
  expect_text err 'changing.c'
done

expect_exit 2 "$PROGRAM" -k keywords pipe --in pipe
expect_text err 'both a sample and a source'

mkdir folder
expect_exit 2 "$PROGRAM" -k keywords sample --in source.c folder
expect_text err 'folder'

# If several things are wrong, it's always the same one that's reported.
expect_exit 2 "$PROGRAM" -k keywords sample --in missing folder
expect_text err 'no such file or folder'
expect_exit 2 "$PROGRAM" -k missing sample --in folder link
expect_text err 'both a sample and a source'

expect_exit 0 "$PROGRAM" --help
expect_text out usage
