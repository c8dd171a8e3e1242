import ../newick
import ../src/tree { WriteError }
import ./helpers { read_one }

fn from_midpoint(text: Str) -> Text { newick.write(read_one(text), :midpoint) }

test "a midpoint inside a branch cuts it there" {
  expected = "(((A:1,B:2)90:1,C:3):2.5,D:5.5);"
  expect from_midpoint(each("((A:1,B:2)90:1,C:3,D:8);", expected)) == expected
}

test "both pieces have the branch's score, and neither is rounded" {
  expect from_midpoint("((A:0.1,B:0.2)95:0.3,(C:0.4,D:0.05)95:0.0001);")
    == "((A:0.1,B:0.2)95:0.25005,(C:0.4,D:0.05)95:0.05005);"

  expect from_midpoint("(A:2,B:1e-40,C:0);")
    == "(A:1.{"0".repeat(40)}5,(B:0.{"0".repeat(39)}1,C:0):0.{"9".repeat(40)}5);"
}

test "an old root between two scores stays" {
  expect from_midpoint("((A:1,B:1)80:1,(C:1,D:1)90:3);") == "(((A:1,B:1)80:1)90:1,(C:1,D:1)90:2);"
}

test "a midpoint on an inner node makes that the root" {
  expect from_midpoint("((A:3,B:1)x:1,C:2,D:1):9;") == "(A:3,B:1,(C:2,D:1):1)x;"
  expect from_midpoint("((A:2)x:1,B:1,C:1);") == "(A:2,(B:1,C:1):1)x;"
}

test "the stem is only written if the midpoint is the old root, and that stays" {
  text = each("(A:2,B:2,C:1):9;", "(A:2,B:2)Top:9;", "((A:1,B:1)80:1,(C:1,D:1)90:1):9;")
  expect from_midpoint(text) == text
  expect from_midpoint("(A:2,B:2):9;") == "(A:2,B:2);"
}

test "of several nodes at the midpoint, the root is the nearest to the first species" {
  expect from_midpoint("((C:2,D:1)70:0,(A:1,E:1)80:0,B:2);") == "(A:1,(B:2,(C:2,D:1)70:0)80:0,E:1);"
  expect from_midpoint("((C:2,D:1)70:0,(A:1,A:1)80:0,B:2);") == "(A:1,A:1,(B:2,(C:2,D:1)70:0)80:0);"
  expect from_midpoint("((C:2,D:1):-1,(A:0,E:1):0,B:2);") == "(A:0,(B:2,(C:2,D:1):-1):0,E:1);"
  expect from_midpoint("((C:2,:1):0,(A:1,E:1):0,B:2);") == "(:1,((A:1,E:1):0,B:2):0,C:2);"
}

test "the midpoint is refused if species with the first name lead to different nodes" {
  expect from_midpoint("((C:2,A:1)70:0,(A:1,E:1)80:0,B:2);") fails WriteError(error)
    and error == :midpoint_is_ambiguous("A")

  // It makes no difference that one of them is fewer branches away.
  expect from_midpoint("((C:2,A:1):0,(A:1,E:1):0.5,B:2);") fails WriteError.midpoint_is_ambiguous(_)
  expect from_midpoint("((A:1,C:1):1,(A:1,E:1):1,B:2);") == "((A:1,C:1):1,(A:1,E:1):1,B:2);"
}

test "a negative length counts as 0, and is written as it was" {
  expect from_midpoint("((A:3,B:1):-0.5,C:1,D:5);") == "(((A:3,B:1):-0.5,C:1):1,D:4);"
  expect from_midpoint("(A:1,B:-5,C:-5);") == "(A:0.5,(B:-5,C:-5):0.5);"
}

test "the old root and what's above the first fork are removed first" {
  expect from_midpoint(each("(A:-1,B:3);", "(((A:2,B:0):50)x);", "(A:2)B;")) == "(A:1,B:1);"
}

test "a branch between species needs its length" {
  text = each("(A:1,B,C:2);", "(A:0,B);", "(A:1,B);", "((A:1,B:1),C:1,D:9);", "(A)B;")
  expect from_midpoint(text) fails WriteError.missing_length
}

test "two species have to be apart" {
  text = each("(A:0,B:0,C:0);", "(A:-1,B:0,C:-2);", "(A:-1,B:1);", "((A:0,B:0):5);", "(A:1);", "A;")
  expect from_midpoint(text) fails WriteError.no_species_are_apart
}
