#!/bin/sh
# Runs the C test that's too slow for the gate. Run it in the package's folder.
exec sh hosts/c/run.sh tests/unlimited_effort
