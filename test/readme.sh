#!/bin/sh
# Builds and runs the code that's printed in README.md. It runs in the package's folder.
set -eu

rm -rf dist/readme
mkdir -p dist/readme
cd dist/readme

# Prints the fenced block that has this heading and this language.
block() {
  awk -v heading="## $1" -v fence='```'"$2" '
    /^## / { in_section = $0 == heading }
    $0 == "```" { in_block = 0 }
    in_block { print }
    in_section && $0 == fence { in_block = 1; count++ }
    END { exit count != 1 }
  ' ../../README.md || { echo "README.md should have one $2 block under \"$1\"." >&2; exit 1; }
}

block "Using it" sh > commands

# Builds a section's program by README.md's commands, and compares what it prints with what's shown.
# A build stands in for the release, which would prove and test the whole library again.
check_program() {
  block "$1" c > "$2.c"
  block "$1" text > "$2.expected"
  sed -e 's|^stet release \(.*\)|stet build ../../\1 >\&2|' -e "s/count/$2/g" commands > "$2.sh"
  sh -e "$2.sh" > "$2.out"
  diff "$2.expected" "$2.out"
}

check_program "Using it" count
check_program "Checking a washer's bore" bore

# This includes README.md's checks, and gives them other pictures.
block "Sorting washers by size" c > sorting.c
cc -O2 -Wall -Wextra -Werror -iquote . -iquote out ../../hosts/c/verdicts.c \
  out/libblobs.a -pthread -lm -o verdicts
./verdicts
