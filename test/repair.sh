#!/bin/sh
# Builds the small caller, and tests its repairs. This runs beside hosts.sh, in a folder of its own.
set -eu

library=dist/c-repair
stet build --lib c copies.stet -o $library
cc -O2 -Wall -Wextra -Werror -iquote $library hosts/c/where.c $library/libcopies.a -pthread \
  -o $library/where

sh hosts/c/test_repair.sh $library/where
python3 hosts/c/fuzz_repair.py $library/where
