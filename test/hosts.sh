#!/bin/sh
# Builds the library for C, and runs the C programs against it. It runs in the package's folder.
set -eu

stet build --lib c labunits.stet -o dist/c

compile() {
  cc -O2 -Wall -Wextra -Werror -iquote dist/c "hosts/c/$1.c" dist/c/liblabunits.a -pthread -lm -o "dist/$1"
}

compile checks
dist/checks

# README.md shows the example in its first block of C, and what it prints in its first block of text.
first_block() { awk -v fence="\`\`\`$1" 'on && /^```/ { exit } on { print } $0 == fence { on = 1 }' README.md; }

compile example
first_block c | diff - hosts/c/example.c
test "$(dist/example)" = "$(first_block text)"

compile acquire
dist/acquire | diff hosts/c/session.txt -
test "$(dist/acquire psi mbar 1 14.5)" = "68.94757 999.7398 mbar"

test "$(dist/acquire mg/dL mmol/L --fact '180.16 g/mol' 90)" = "divided by 180.16 g/mol
4.99556 mmol/L"
test "$(dist/acquire ppm mg/m^3 --fact '28.01 g/mol' --fact '24.45 L/mol' 50)" = "multiplied by 28.01 g/mol
divided by 24.45 L/mol
57.28016 mg/m^3"

test "$(dist/acquire ms Hz --inverse 20 0.5)" = "50 2000 Hz"
test "$(dist/acquire 'MΩ·cm' 'µS/cm' --inverse 18.2)" = "0.05494505 µS/cm"
test "$(dist/acquire s/drop mL/min 3 --inverse -1.5)" = "1 -2 mL/min"

exit_code() {
  code=0
  dist/acquire "$@" > /dev/null 2>&1 || code=$?
  echo "$code"
}

test "$(exit_code mbar mL/min 1)" = 1
test "$(exit_code m ft --fact 10 1)" = 1
test "$(exit_code m ft 1 --fact)" = 2
test "$(exit_code ms Hz 20 0.5)" = 1
test "$(exit_code ms Hz --inverse 20 0.5)" = 0
test "$(exit_code psi mbar --inverse 1)" = 1
test "$(exit_code ms Hz --inverse --fact '2 s^-2' 20)" = 2
test "$(exit_code ms Hz --fact '2 s^-2' 20 --inverse)" = 2
dist/acquire ms Hz --inverse --fact '2 s^-2' 20 2>&1 | grep -q '^usage: .*--inverse'

# Expects the exit code 2, nothing on standard output, and just the first argument on standard error.
expect_misuse() {
  complaint=$1
  shift
  test "$(exit_code "$@")" = 2
  test -z "$(dist/acquire "$@" 2> /dev/null)"
  test "$(dist/acquire "$@" 2>&1 > /dev/null)" = "$complaint"
}

expect_misuse "abc isn't a number" psi mbar 1 abc
expect_misuse "usage: acquire [FROM TO [--inverse | [--fact FACT]...] [READING...]]" psi

test "$(exit_code psi mbar)" = 0
test "$(dist/acquire psi mbar)" = mbar
