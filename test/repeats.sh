#!/bin/sh
# Runs the C tests of repeats. It runs in the package's folder.
exec sh hosts/c/run.sh tests/repeats
