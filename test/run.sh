#!/bin/sh
# Tests the output and exit codes of the built program, $PROGRAM. It runs in an empty folder.
set -eu

# Runs a command, saves what it prints in the files out and err, and checks its exit code.
expect_exit() {
  expected_code=$1
  shift
  code=0
  "$@" > out 2> err || code=$?
  if [ "$code" != "$expected_code" ]; then
    echo "$*: expected exit code $expected_code, but got $code: $(cat err)"
    exit 1
  fi
}

expect_text() {
  grep -qF -- "$2" "$1" || { echo "expected '$2' in $1, but got: $(cat "$1")"; exit 1; }
}

cat > family <<'END'
house Varr: Azure, a lion or
man Aldric: house Varr
woman Maud
marriage Aldric + Maud
  son Edric
END

expect_exit 0 "$PROGRAM" trace family Edric
expect_text out 'Edric, son of Aldric, of house Varr.'

expect_exit 2 "$PROGRAM" trace missing Edric
expect_text err 'no such file or folder'

expect_exit 0 "$PROGRAM" --help
expect_text out usage

# However the family file comes in, and whatever --out calls it, it's never replaced.
cp family original
ln -s family soft_link
ln family hard_link
for output in family ./family "$PWD/family" soft_link hard_link; do
  for command in \
    '"$PROGRAM" roll family -o "$1"' \
    '"$PROGRAM" roll soft_link -o "$1"' \
    '"$PROGRAM" shield family Edric -o "$1"' \
    'cat family | "$PROGRAM" shield - Edric -o "$1"' \
    '"$PROGRAM" roll /dev/stdin -o "$1" < family' \
    '"$PROGRAM" roll - -o "$1" < family' \
    'cat family | "$PROGRAM" roll - -o "$1"' \
    'cat family | "$PROGRAM" roll /dev/stdin -o "$1"'
  do
    expect_exit 2 sh -c "$command" sh "$output"
    expect_text err 'would replace the family file'
    cmp original "$output"
  done
done

# Any other file is replaced, even one of the same size.
tr a b < family > other
expect_exit 0 "$PROGRAM" roll - -o other < family
expect_text other '<svg '
