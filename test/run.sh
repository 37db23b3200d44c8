#!/bin/sh
# Tests the output and exit codes of the built program, $PROGRAM. It runs in an empty folder.
set -eu

# Runs a command, saves what it prints in the files out and err, and checks its exit code.
expect_exit() {
  expected_code=$1
  shift
  code=0
  "$@" > out 2> err || code=$?
  if [ "$code" != "$expected_code" ]; then
    echo "$*: expected exit code $expected_code, but got $code: $(cat err)"
    exit 1
  fi
}

expect_text() {
  grep -qF -- "$2" "$1" || { echo "expected '$2' in $1, but got: $(cat "$1")"; exit 1; }
}

printf '0 0\n3600 0\n3600 2400\n0 2400\n' > room.txt
expect_exit 0 "$PROGRAM" room.txt --side 150
expect_text err 'the best of 200'
expect_text out '</svg>'

# A second run, on however many cores, saves the very same plan.
mv out printed.svg
expect_exit 0 "$PROGRAM" room.txt --side 150 --out saved.svg
cmp printed.svg saved.svg

# The outline may be redirected to standard input, and the plan still doesn't replace it.
expect_exit 0 "$PROGRAM" - --side 150 --out saved.svg < room.txt
cmp printed.svg saved.svg
expect_exit 2 "$PROGRAM" - --side 150 --out room.txt < room.txt
expect_text room.txt '3600 2400'

# Each of these gives the program kept.txt in another way.
named() { "$PROGRAM" kept.txt "$@"; }
redirected() { "$PROGRAM" - "$@" < kept.txt; }
open_both_ways() { "$PROGRAM" - "$@" <> kept.txt; }
piped() { cat kept.txt | "$PROGRAM" - "$@"; }
piped_by_name() { cat kept.txt | "$PROGRAM" /dev/stdin "$@"; }
filtered() { sed 's/$/ # checked/' kept.txt | "$PROGRAM" - "$@"; }

# However the outline comes in, and whatever --out calls its file, it's left as it was.
cp room.txt kept.txt
ln -s kept.txt soft.txt
ln kept.txt hard.txt
for way in named redirected open_both_ways piped piped_by_name filtered; do
  for name in kept.txt "$PWD/kept.txt" soft.txt hard.txt; do
    expect_exit 2 "$way" --side 600 --out "$name"
    expect_text err "--out names a file that isn't a plan"
    cmp room.txt kept.txt
  done

  # So is any other file that isn't a plan.
  tr 0 x < room.txt > other.svg
  expect_exit 2 "$way" --side 600 --out other.svg
  tr 0 x < room.txt | cmp - other.svg
done

# An empty file or a plan is replaced, by its name or through a link, which stays a link.
ln -s other.svg link.svg
for name in other.svg link.svg; do
  for contents in '' '<svg'; do
    printf '%s' "$contents" > other.svg
    expect_exit 0 "$PROGRAM" room.txt --side 150 --out "$name"
    cmp printed.svg other.svg
  done
done
[ -L link.svg ]

# A device or a named pipe is written to without being read.
expect_exit 0 "$PROGRAM" room.txt --side 150 --out /dev/null
expect_exit 0 "$PROGRAM" room.txt --side 150 --out /dev/stdout
cmp printed.svg out
mkfifo pipe
timeout 30 cat pipe > piped.svg &
expect_exit 0 timeout 30 "$PROGRAM" room.txt --side 150 --out pipe
wait $!
cmp printed.svg piped.svg

# Whatever is wrong with the place that --out names, it's the plan that can't be written.
ln -s loop loop
for way in named redirected piped; do
  for name in loop "$(printf '%0300d' 0)" nowhere/plan.svg room.txt/plan.svg .; do
    expect_exit 3 "$way" --side 600 --out "$name"
    expect_text err "the plan wasn't written"
  done
done

expect_exit 2 "$PROGRAM" missing --side 150
expect_text err 'no such file or folder'

expect_exit 0 "$PROGRAM" --help
expect_text out usage
expect_text out '--start X,Y'
expect_text out 'begins with <svg'
expect_text out 'up to 1,000,000'
