#!/bin/sh
# Tests the output and exit codes of the built program, $PROGRAM. It runs in an empty folder.
set -eu

# Runs a command, saves what it prints in the files out and err, and checks its exit code.
expect_exit() {
  expected_code=$1
  shift
  code=0
  "$@" > out 2> err || code=$?
  if [ "$code" != "$expected_code" ]; then
    echo "$*: expected exit code $expected_code, but got $code: $(cat err)"
    exit 1
  fi
}

expect_text() {
  grep -qF -- "$2" "$1" || { echo "expected '$2' in $1, but got: $(cat "$1")"; exit 1; }
}

printf '# The everyday plait.\ncolors: red, gold, teal\nleft over 1\nright over 1\n' > three
expect_exit 0 "$PROGRAM" three
expect_text err 'The colors repeat after 3 cycles.'
expect_text out '</svg>'

mv out printed.svg
expect_exit 0 "$PROGRAM" three -o saved.svg
cmp printed.svg saved.svg

# However a pattern is reached, it's never saved over.
cp three original
sed s/red/plum/ three > another
ln -s three linked
ln three twin
for out in three linked twin; do
  for route in \
    '"$PROGRAM" three -o "$1"' \
    '"$PROGRAM" - -o "$1" < three' \
    '"$PROGRAM" - -o "$1" <> three' \
    '{ read -r comment; "$PROGRAM" - -o "$1"; } < three' \
    '"$PROGRAM" /dev/stdin -o "$1" < three' \
    'cat three | "$PROGRAM" - -o "$1"' \
    'cat three | "$PROGRAM" /dev/stdin -o "$1"' \
    'sed s/gold/navy/ three | "$PROGRAM" - -o "$1"' \
    '"$PROGRAM" another -o "$1"' \
    '"$PROGRAM" another -o /dev/stdout >> "$1"'
  do
    expect_exit 2 sh -c "$route" sh "$out"
    expect_text err "won't overwrite a file that doesn't begin with <svg"
    cmp original "$out"
  done
done

expect_exit 0 "$PROGRAM" - -o redirected.svg < three
cmp printed.svg redirected.svg
cat three | expect_exit 0 "$PROGRAM" - -o piped.svg
cmp printed.svg piped.svg

# An empty file, an earlier picture, a link to a new file, a pipe or a device can be saved to.
: > other.svg
for _ in 1 2; do
  expect_exit 0 "$PROGRAM" three -o other.svg
  cmp printed.svg other.svg
done
"$PROGRAM" three -o /dev/stdout 2> err | cmp printed.svg -
expect_exit 0 "$PROGRAM" three -o /dev/stdout
cmp printed.svg out
expect_exit 0 "$PROGRAM" three -o /dev/null

ln -s new.svg dangling
expect_exit 0 "$PROGRAM" three -o dangling
cmp printed.svg new.svg

mkfifo fifo
timeout 60 cmp printed.svg fifo &
expect_exit 0 "$PROGRAM" three -o fifo
wait $!

expect_exit 2 "$PROGRAM" missing
expect_text err 'no such file or folder'

expect_exit 0 "$PROGRAM" --help
expect_text out usage
