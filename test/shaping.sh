#!/bin/sh
# Runs the C tests of shaping. It runs in the package's folder.
exec sh hosts/c/run.sh tests/shaping
