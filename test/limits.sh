#!/bin/sh
# Runs the C tests of limits. It runs in the package's folder.
exec sh hosts/c/run.sh tests/limits
