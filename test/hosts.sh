#!/bin/sh
# Builds the library for C, and runs the programs in hosts/c. It runs in the package's folder.
set -eu

stet build --lib c knit.stet -o dist/c

compile() {
  program=$1
  shift
  cc -O2 -Wall -Wextra -Werror -Idist/c "$@" \
    dist/c/knit_rt.c dist/c/knit_try.c dist/c/libknit.a -pthread -o "dist/$program"
}

compile firmware hosts/c/firmware.c hosts/c/machine.c
dist/firmware > dist/firmware.txt
diff hosts/c/firmware.txt dist/firmware.txt

compile test hosts/c/test.c hosts/c/machine.c hosts/c/rows.c
dist/test "$@"
