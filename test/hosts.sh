#!/bin/sh
# Builds the library and its C++ callers, and runs their tests. It runs in the package's folder.
set -eu

stet build --lib c newick.stet -o dist/c
make -s -j4 -f hosts/cpp/Makefile
dist/tests
