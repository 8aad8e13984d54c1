#!/bin/sh
# Tests the output and exit codes of the built program, $PROGRAM. It runs in an empty folder.
set -eu

# Runs a command, saves what it prints in the files out and err, and checks its exit code.
expect_exit() {
  expected_code=$1
  shift
  code=0
  "$@" > out 2> err || code=$?
  if [ "$code" != "$expected_code" ]; then
    echo "$*: expected exit code $expected_code, but got $code: $(cat err)"
    exit 1
  fi
}

expect_text() {
  grep -qF -- "$2" "$1" || { echo "expected '$2' in $1, but got: $(cat "$1")"; exit 1; }
}

printf '## Halls\n- Mop.\n' > master.txt
expect_exit 0 "$PROGRAM" print .
expect_text out '1.1    Mop.'

expect_exit 2 "$PROGRAM" print missing
expect_text err 'no such file or folder'

# A link in the output folder can't lead a handbook onto the amendments that it was made from.
mkdir -p book/north crews
cp master.txt book
: > book/north/region.txt
echo '@strike "mop"' | tee expected > book/north/library.txt
ln -s ../book/north crews/north
expect_exit 2 "$PROGRAM" write book --out crews
expect_text err 'no new handbook for north/library.txt'
diff expected book/north/library.txt

# Nor can a link in place of the handbook itself, whether it's a symbolic or a hard one.
rm crews/north
mkdir crews/north
ln -s ../../book/north/library.txt crews/north/library.txt
expect_exit 2 "$PROGRAM" write book --out crews
diff expected book/north/library.txt
rm crews/north/library.txt
ln book/north/library.txt crews/north/library.txt
expect_exit 0 "$PROGRAM" write book --out crews
diff expected book/north/library.txt

# An --out that's a link into the master's folder isn't apart from it.
ln -s book/north elsewhere
expect_exit 2 "$PROGRAM" write book --out elsewhere
expect_text err 'apart from any master'

printf 'caf\351\n' > book/north/library.txt
expect_exit 2 "$PROGRAM" check book
expect_text out 'UTF-8'

expect_exit 0 "$PROGRAM" --help
expect_text out usage
