#!/bin/sh
# Runs the C tests of cable panels that repeat, apart from the rest, to keep test/repeats.sh under a minute. It runs in the package's folder.
exec sh test/hosts.sh --panels
