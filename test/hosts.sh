#!/bin/sh
# Builds the library and its C++ callers, and runs their tests. It runs in the package's folder.
set -eu

stet build --lib c newick.stet -o dist/c
make -s -j4 -f hosts/cpp/Makefile
dist/tests

# With a stack this small, any recursion over a tree would fail. The CPU time is several times what's
# needed, and quadratic work would take far more.
(ulimit -s 256 && ulimit -t 120 && dist/large 1000000)

# Prints a text with its last line feed, or nothing if it's empty.
lines() {
  if [ -n "$1" ]; then printf '%s\n' "$1"; fi
}

# Usage: expect INPUT STATUS OUTPUT ERRORS ARGS...
expect() {
  input=$1 wanted_status=$2 wanted_output=$3 wanted_errors=$4
  shift 4
  status=0
  printf '%s' "$input" | dist/reroot "$@" >dist/output.txt 2>dist/errors.txt || status=$?
  if ! lines "$wanted_output" | diff - dist/output.txt ||
    ! lines "$wanted_errors" | diff - dist/errors.txt ||
    [ "$status" != "$wanted_status" ]; then
    echo "reroot $* of $input went wrong, and exited with $status"
    exit 1
  fi
}

tree='((B:0.2,A:0.1)95:0.3,C:0.4,D:0.5);'
expect "$tree (F,E);" 0 '((A:0.1,B:0.2)95:0.3,C:0.4,D:0.5);
(E,F);' ''
expect "$tree" 0 '(A:0.05,(B:0.2,(C:0.4,D:0.5)95:0.3):0.05);' '' --outgroup A
expect "$tree" 0 '((A:0.1,B:0.2)95:0.15,(C:0.4,D:0.5)95:0.15);' '' --edge 0
expect "$tree" 0 "(A:0.1,B:0.2,(C:0.4,D:0.5):0.3)'95';" '' --names --node 1
expect '(A:1)B;' 0 "$(printf 'edge\tparent\tchild\tname\tlength\tsupport\n0\t0\t1\tA\t1\t')" '' --edges
expect "$tree" 1 '' 'reroot: tree 1: no branch divides the outgroup from the other species' --outgroup A C
expect '(A,B' 1 '' 'reroot: tree 1: line 1, column 5: the text ends in the middle of a tree'

expect '((A:1,B:2)90:1,C:3,D:8);' 0 '(((A:1,B:2)90:1,C:3):2.5,D:5.5);' '' --midpoint
expect "(A:1,B,C:2); $tree" 1 '' 'reroot: tree 1: a length is missing, so the tree has no midpoint' --midpoint
expect '(A:0,B:0,C:0);' 1 '' 'reroot: tree 1: no two species are more than 0 apart, so the tree has no midpoint' --midpoint

expect '((A:1,O1:1)60:1,P:2,O2:4);
(O1,O2);
(A:1,B:2,C:5);' 1 '(((A:1,O1:1)60:1,O2:4):1,P:1);

((A:1,B:2):1.5,C:3.5);' 'reroot: tree 1: used choice 2
reroot: tree 2: nothing fits: choice 1: the group is all of the species; choice 2: the tree has none of the group; choice 3: a length is missing, so the tree has no midpoint
reroot: tree 3: used choice 3' --try O1 O2 --try P --midpoint

expect '((A:1,B:1)x:1,P:2,O2:4);' 0 '(((A:1,B:1)[&support="x"]:1,P:2):2,O2:2);' \
  "reroot: tree 1: used choice 1, and ignored 'O1' 'O\n3'" --scores --try O1 O2 "$(printf 'O\n3')"

expect '(A,B,C); (A,B C); (A,B,C);' 1 '(A,(B,C));' "reroot: tree 1: used choice 1
reroot: tree 2: line 1, column 15: expected ',' or ')' (a name that has blanks or punctuation needs quotes)" --try A

expect "$(printf '(A,B,C);\n(A,B,D);\n(A,B,Caf\351);')" 1 '(A,(B,C));
(A,(B,D));' "reroot: tree 1: used choice 1
reroot: tree 2: used choice 1
reroot: tree 3: line 3, column 9: the text isn't UTF-8" --try A

# A batch's empty lines aren't trees if it's read again.
batch='(A,(B,C));

(A,(B,D));'
expect '(A,B,C); (X,Y,Z); (A,B,D);' 1 "$batch" 'reroot: tree 1: used choice 1
reroot: tree 2: nothing fits: choice 1: the tree has none of the group
reroot: tree 3: used choice 1' --try A
expect "$batch" 0 '(A,(B,C));
(A,(B,D));' 'reroot: tree 1: used choice 1
reroot: tree 2: used choice 1' --try A

# A line break in a name is spelled out in a batch's log, but not in an error that ends the run.
name=$(printf 'X\nY')
expect '(A,B,C);' 1 '' "reroot: tree 1: the tree has no species '$name'" --outgroup "$name"
expect '(A,B,C);' 0 '(A,(B,C));' "reroot: tree 1: used choice 1, and ignored 'X\nY'" \
  --try A "$name"

for line_break in '\n' '\r' '\r\n'; do
  name=$(printf "'B${line_break}b'")
  expect "(A:1,B:2,C:5);
(A:1,$name:2,C:5);
(A:4,B:1,C:1);" 1 '(A:0.5,(B:2,C:5):0.5);

(A:2,(B:1,C:1):2);' 'reroot: tree 1: used choice 1
reroot: tree 2: its text has a line break
reroot: tree 3: used choice 1' --try A

  # The break is in a score, then in a comment, and then in a score that the new root drops.
  expect "(A,B,(C,D)$name); (A,B,C[$name]); (A,B,C)$name;" 1 '
(A,(B,C));
(A,(B,C));' "reroot: tree 1: its text has a line break
reroot: tree 2: used choice 1, and ignored 'X'
reroot: tree 3: used choice 1, and ignored 'X'" --scores --try A X

  expect "(A,$name,C);" 0 "(A,($name,C));" '' --outgroup A
done

expect "$tree" 0 '((A:0.1,B:0.2)95:0.15,(C:0.4,D:0.5):0.15);' '' --score-once --outgroup C D
expect '((D,C)Apes[&posterior=0.98],(B,A)[&posterior=0.98]);' 0 '((A,B)0.98,(C,D)Apes);' '' --score-once
expect '((A,B)x,C,D);' 0 '((A,B)[&support="x"],(C,D));' '' --scores --score-once --edge 0
expect '((A,B)95,(C,D)95);' 0 "((A,B)'95',(C,D)'95');" '' --names --score-once
expect '((O1:1,O2:1)88.5/97:2,A:1,B:3);' 0 '((A:1,B:3)88.5/97:1,(O1:1,O2:1):1);' \
  "reroot: tree 1: used choice 2, and ignored 'O3'" --score-once --try X --try O1 O2 O3

usage='usage: reroot [--names | --scores] [--score-once]
              [--edges | --node N | --edge N | --outgroup NAME... | --midpoint |
               --try NAME... [--try NAME...]... [--midpoint]]'
expect "$tree" 2 '' "$usage" --node -1
expect "$tree" 2 '' "$usage" --midpoint A
expect "$tree" 2 '' "$usage" --try
expect "$tree" 2 '' "$usage" --try A --try --midpoint
expect "$tree" 2 '' "$usage" --try A --midpoint --try B
for option in --names --scores --edges --node --edge --outgroup; do
  expect "$tree" 2 '' "$usage" --try A "$option"
done
expect "$tree" 2 '' "$usage" --score-once --edges
expect "$tree" 2 '' "$usage" --edges --score-once
expect "$tree" 2 '' "$usage" --try A --score-once
expect "$tree" 2 '' "$usage" --midpoint --score-once
expect "$tree" 2 '' "$usage" --score-once --names
expect "$tree" 1 '' "reroot: tree 1: the tree has no species '--score-once'" --outgroup A --score-once
