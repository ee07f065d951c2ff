#!/bin/sh
# Builds the library for C, and tests it from there. It runs in the package's folder.
set -eu

stet build --lib c palette.stet -o dist/c
compile() {
  name=$1
  shift
  cc -O2 -Wall -Wextra -Werror -iquote dist/c "hosts/c/$name.c" "$@" dist/c/palette_try.c \
    dist/c/libpalette.a -pthread -lm -ldl -o "dist/$name"
}

compile test
dist/test

compile reduce hosts/c/converter/*.c
compile faults hosts/c/reduce.c hosts/c/converter/*.c
compile scene
python3 hosts/c/test_reduce.py dist
