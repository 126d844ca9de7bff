#!/bin/sh
# Runs the C tests of cables that cross center stitches, apart from the rest, to keep test/hosts.sh under a minute. It runs in the package's folder.
exec sh test/hosts.sh --cables
