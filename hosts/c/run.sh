#!/bin/sh
# Builds the library and one of the C programs in this folder, and runs it. Run it in the package's
# folder, as in `sh hosts/c/run.sh tests/layers`.
set -eu

# Each program has its own folder, so that they can go on at the same time.
out=dist/run/$1

stet build --lib c knit.stet -o "$out" >&2
cc -O2 -Wall -Wextra -Werror -I"$out" "hosts/c/$1.c" hosts/c/machine.c hosts/c/rows.c hosts/c/tests/checks.c \
  "$out/knit_rt.c" "$out/knit_try.c" "$out/libknit.a" -pthread -o "$out/program"
exec "$out/program"
