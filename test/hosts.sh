#!/bin/sh
# Builds the library for C, and runs the C programs in hosts/c against it.
set -eu

stet build --lib c copies.stet -o dist/c

build() {
  cc -O2 -Wall -Wextra -Werror -iquote dist/c "hosts/c/$1.c" dist/c/libcopies.a -pthread -o "dist/$1"
}

build test
dist/test

build where
sh hosts/c/test_where.sh dist/where

build bench
