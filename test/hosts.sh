#!/bin/sh
# Builds the library and its C++ callers, and runs their tests. It runs in the package's folder.
set -eu

stet build --lib c newick.stet -o dist/c
make -s -j4 -f hosts/cpp/Makefile
dist/tests

# With a stack this small, any recursion over a tree would fail. The CPU time is several times what's
# needed, and quadratic work would take far more.
(ulimit -s 256 && ulimit -t 120 && dist/large 1000000)

# Usage: expect INPUT STATUS OUTPUT ARGS...
expect() {
  input=$1 wanted_status=$2 wanted=$3
  shift 3
  status=0
  printed=$(printf '%s' "$input" | dist/reroot "$@" 2>&1) || status=$?
  if [ "$status" != "$wanted_status" ] || [ "$printed" != "$wanted" ]; then
    echo "reroot $* of $input exited with $status, and printed: $printed"
    exit 1
  fi
}

tree='((B:0.2,A:0.1)95:0.3,C:0.4,D:0.5);'
expect "$tree (F,E);" 0 '((A:0.1,B:0.2)95:0.3,C:0.4,D:0.5);
(E,F);'
expect "$tree" 0 '(A:0.05,(B:0.2,(C:0.4,D:0.5)95:0.3):0.05);' --outgroup A
expect "$tree" 0 '((A:0.1,B:0.2)95:0.15,(C:0.4,D:0.5)95:0.15);' --edge 0
expect "$tree" 0 "(A:0.1,B:0.2,(C:0.4,D:0.5):0.3)'95';" --names --node 1
expect '(A:1)B;' 0 "$(printf 'edge\tparent\tchild\tname\tlength\tsupport\n0\t0\t1\tA\t1\t')" --edges
expect "$tree" 1 'reroot: tree 1: no branch divides the outgroup from the other species' --outgroup A C
expect '(A,B' 1 'reroot: tree 1: line 1, column 5: the text ends in the middle of a tree'

expect '((A:1,B:2)90:1,C:3,D:8);' 0 '(((A:1,B:2)90:1,C:3):2.5,D:5.5);' --midpoint
expect "(A:1,B,C:2); $tree" 1 'reroot: tree 1: a length is missing, so the tree has no midpoint' --midpoint
expect '(A:0,B:0,C:0);' 1 'reroot: tree 1: no two species are more than 0 apart, so the tree has no midpoint' --midpoint

usage='usage: reroot [--names | --scores]
              [--edges | --node N | --edge N | --outgroup NAME... | --midpoint]'
expect "$tree" 2 "$usage" --node -1
expect "$tree" 2 "$usage" --midpoint A
