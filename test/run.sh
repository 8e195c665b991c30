#!/bin/sh
# Tests the output and exit codes of the built program, $PROGRAM. It runs in an empty folder.
set -eu

# Runs a command, saves what it prints in the files out and err, and checks its exit code.
expect_exit() {
  expected_code=$1
  shift
  code=0
  "$@" > out 2> err || code=$?
  if [ "$code" != "$expected_code" ]; then
    echo "$*: expected exit code $expected_code, but got $code: $(cat err)"
    exit 1
  fi
}

expect_text() {
  grep -qF -- "$2" "$1" || { echo "expected '$2' in $1, but got: $(cat "$1")"; exit 1; }
}

printf 'industry,output,emissions_kg\nSteel,100,200\nPower,200,600\n' > industries
printf 'supplier,Steel,Power\nSteel,0,50\nPower,50,0\n' > purchases
printf 'department,industry,amount\nWorks,Steel,700\n' > spending
expect_exit 0 "$PROGRAM" industries purchases spending
expect_text out '1,050     2  Steel <- Power'
expect_text out '2,800        Total'

# A pipe can only be read once, so it goes to the plain readers, and gives the same report.
cp out from_files
expect_exit 0 sh -c 'cat purchases | "$PROGRAM" industries /dev/stdin spending'
cmp out from_files
expect_exit 0 sh -c 'cat spending | "$PROGRAM" industries purchases /dev/stdin'
cmp out from_files

printf 'supplier,Steel,Power\nSteel,0,400\nPower,50,0\n' > endless
expect_exit 1 "$PROGRAM" industries endless spending
expect_text err 'never die away'

expect_exit 2 "$PROGRAM" industries missing spending
expect_text err 'no such file or folder'

# A report that couldn't be written must not look like a success.
if [ -e /dev/full ]; then
  expect_exit 3 sh -c '"$PROGRAM" industries purchases spending > /dev/full'
fi

expect_exit 0 "$PROGRAM" --help
expect_text out usage
