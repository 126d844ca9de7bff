#!/bin/sh
# Builds the library for C, and runs the programs in hosts/c. It runs in the package's folder.
set -eu

# Each kind of run has its own folder, so that they can go on at the same time.
out=dist/tests${1:-}

stet build --lib c knit.stet -o $out/c

compile() {
  program=$1
  shift
  cc -O2 -Wall -Wextra -Werror -I$out/c "$@" \
    $out/c/knit_rt.c $out/c/knit_try.c $out/c/libknit.a -pthread -o "$out/$program"
}

compile firmware hosts/c/firmware.c hosts/c/machine.c
$out/firmware > $out/firmware.txt
diff hosts/c/firmware.txt $out/firmware.txt

compile test hosts/c/test.c hosts/c/tests/checks.c hosts/c/machine.c hosts/c/rows.c
$out/test "$@"
