#!/bin/sh
# Builds the library for C, and runs the programs in hosts/c. It runs in the package's folder.
set -eu

stet build --lib c knit.stet -o dist/c

compile() {
  cc -O2 -Wall -Wextra -Werror -Idist/c "hosts/c/$1.c" hosts/c/machine.c \
    dist/c/knit_rt.c dist/c/knit_try.c dist/c/libknit.a -pthread -o "dist/$1"
}

compile firmware
dist/firmware > dist/firmware.txt
diff hosts/c/firmware.txt dist/firmware.txt

compile test
dist/test
