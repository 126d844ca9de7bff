#!/bin/sh
# Runs the demo, and compares what it draws with hosts/c/firmware.txt. It runs in the package's folder.
set -eu

mkdir -p dist
sh hosts/c/run.sh firmware > dist/firmware.txt
diff hosts/c/firmware.txt dist/firmware.txt
