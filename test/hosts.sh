#!/bin/sh
# Builds the library for C, and runs the C programs against it. It runs in the package's folder.
set -eu

stet build --lib c labunits.stet -o dist/c

compile() {
  cc -O2 -Wall -Wextra -Werror -iquote dist/c "hosts/c/$1.c" dist/c/liblabunits.a -pthread -lm -o "dist/$1"
}

compile checks
dist/checks

compile acquire
dist/acquire | diff hosts/c/session.txt -
test "$(dist/acquire psi mbar 1 14.5)" = "68.94757 999.7398 mbar"

code=0
dist/acquire mbar mL/min 1 > /dev/null || code=$?
test "$code" = 1
