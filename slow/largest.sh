#!/bin/sh
# Runs the largest images that the library accepts. It needs 11 GB of memory, so it's kept out of
# test/. Run it in the package's folder.
set -eu

test/hosts.sh
dist/tests largest
