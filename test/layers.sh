#!/bin/sh
# Runs the C tests of layers, which would take test/hosts.sh over a minute. It runs in the package's folder.
exec sh test/hosts.sh --layers
