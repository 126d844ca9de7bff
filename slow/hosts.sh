#!/bin/sh
# Runs the C tests, with the one that's too slow for the gate. Run it in the package's folder.
exec sh test/hosts.sh --slow
