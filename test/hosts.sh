#!/bin/sh
# Builds the library for C, and runs the C programs in hosts/c against it.
set -eu

# build PROGRAM LIBRARY_FOLDER
build() {
  cc -O2 -Wall -Wextra -Werror -iquote "$2" "hosts/c/$1.c" "$2/libcopies.a" -pthread -o "$2/$1"
}

# Nodes with different vector instructions have to agree, so both builds get the same tests.
stet build --lib c copies.stet -o dist/c
stet build --lib c copies.stet --no-avx512 -o dist/c-no-avx512

for library in dist/c dist/c-no-avx512; do
  build test $library
  $library/test
  build where $library
  sh hosts/c/test_where.sh $library/where
  python3 hosts/c/fuzz_where.py $library/where
done

build bench dist/c
