#!/bin/sh
# Runs the C tests of stored plans. It runs in the package's folder.
exec sh hosts/c/run.sh tests/stored_plans
