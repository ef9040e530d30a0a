#!/bin/sh
# Builds the library for C, and runs its callers. It runs in the package's folder.
set -eu

stet build --lib c blobs.stet -o dist/c

compile() {
  cc -O2 -Wall -Wextra -Werror -iquote dist/c "hosts/c/$1.c" \
    dist/c/blobs_rt.c dist/c/libblobs.a -pthread -lm -o "dist/$1"
}

compile tests
dist/tests

compile inspect
dist/inspect > dist/inspect.out
diff hosts/c/inspect.expected dist/inspect.out

compile bench
dist/bench 64 48
