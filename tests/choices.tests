import random
import ../newick
import ../src/choices { Choice, ChoiceError, Rooted }
import ../src/rooting { Root }
import ../src/tree { Tree, WriteError }
import ../src/writer { RootScore }
import ./helpers { names, read_one }
import ./samples { Lengths, random_tree, species_under }

const fallbacks: List<Choice> = [:group(["O1", "O2"]), :group(["P"]), :midpoint]

fn rooted(text: Str, choices: [Choice]) -> Rooted {
  newick.write_first_fit(read_one(text), choices)
}

test "a group ignores a missing species, and the plain outgroup doesn't" {
  text = "((A:1,B:1)90:1,P:2,O2:4);"
  expect rooted(text, fallbacks)
    == Rooted { text: "(((A:1,B:1)90:1,P:2):2,O2:2);", choice: 0, ignored: ["O1"] }

  expect newick.write(read_one(text), :outgroup(["O1", "O2"])) fails WriteError(error)
    and error == :no_such_species("O1")
}

test "the first choice that fits is used" {
  expect rooted("((A:1,O1:1)60:1,P:2,O2:4);", fallbacks)
    == Rooted { text: "(((A:1,O1:1)60:1,O2:4):1,P:1);", choice: 1, ignored: [] }

  expect rooted("(A:1,B:2,C:5);", fallbacks)
    == Rooted { text: "((A:1,B:2):1.5,C:3.5);", choice: 2, ignored: [] }

  expect rooted("(A:1,B:2,C:5);", [:midpoint, :group(["A"])]).choice == 0
  expect rooted("(A:1,B,C:5);", [:midpoint, :group(["A"])]).choice == 1
}

test "ignored names are in the order they were given, and include an inner node's" {
  expect rooted("((A,B)x,C,D)top;", [:group(["z", "x", "A", "top", "", "z", "B"])])
    == Rooted { text: "((A,B)x,(C,D)top);", choice: 0, ignored: ["z", "x", "top", "", "z"] }
}

test "a root with one child is only a species of a group if it has a name" {
  expect rooted("((B,C))A;", [:group(["A"])]).text == "(A,(B,C));"
  expect rooted("((A,B,C));", [:group(["", "A"])]).ignored == [""]
  expect rooted("((A,B,));", [:group([""])]).text == "(,(A,B));"
}

test "a name with a line break is written as it is" {
  expect rooted("(A,'B\nb',C);", [:group(["A"])]).text == "(A,('B\nb',C));"
}

test "if nothing fits, the error has each choice's reason" {
  expect rooted("(O1,O2);", fallbacks) fails ChoiceError(error)
    and error.reasons == [:group_is_all_species, :none_of_the_group, :missing_length]

  expect rooted("((A:0,B:0):0,C:0,D:0);", [
    :midpoint,
    :group([]),
    :group(["A", "x", "C"]),
  ]) fails ChoiceError(error)
    and error.reasons == [:no_species_are_apart, :none_of_the_group, :outgroup_is_not_a_branch]
}

test "an empty list is refused" {
  expect rooted("(A:1,B:1);", []) fails ChoiceError(error)
    and newick.describe_choice_error(error) == "the list of choices is empty"
}

test "a damaged tree is refused whatever the choices are" {
  choices: List<Choice> = each([], [Choice.group(["x"])], [Choice.group(["A"])], [Choice.midpoint])
  tree = read_one("(A:1,B:1);")

  var broken = copy tree
  broken.edges[1].parent = each(2, 7)
  expect newick.write_first_fit(broken, choices) fails WriteError.not_a_tree

  for node in [0, 2] {
    var misspelled = copy tree
    misspelled.branch_above(node).length = "1,5"
    expect newick.write_first_fit(misspelled, choices) fails WriteError(error)
      and error == :bad_length("1,5")
  }
}

// Follows the rule word for word, with a plain outgroup of the names that are left.
fn expected_from(tree: Tree, choices: [Choice], root_score: RootScore) -> Rooted? {
  species = species_under(tree, tree.root)
  for index, choice in choices {
    (root, ignored) = match choice {
      :midpoint => (Root.midpoint, List<Text>())
      :group(group) => (
        Root.outgroup(group.filter(name => species.has(name))),
        group.filter(name => not species.has(name)),
      )
    }

    text = newick.write(tree, root, root_score) catch _ { continue }
    return Rooted { text, choice: index, ignored }
  }

  none
}

test "any list gives the first root that's accepted, in any order of children" (
  seed: u32,
  lengths: Lengths,
) {
  var rng = random.new(seed)
  var tree = random_tree(edit rng, 10)
  samples.set_lengths(edit tree, lengths, edit rng)

  known = names(tree) + ["absent", ""]
  var choices = List<Choice>()
  for _ in 0..rng.below(5) {
    group = List.filled_by(rng.below(6), _ => known[rng.below(known.size)])
    choices.push(if rng.below(5) == 0 { :midpoint } else { :group(group) })
  }

  moved = samples.renumber(tree, edit rng).tree
  root_score = each(RootScore.all)
  if expected_from(tree, choices, root_score) is some(expected) {
    expect newick.write_first_fit(tree, choices, root_score) == expected
    expect newick.write_first_fit(moved, choices, root_score) == expected
  } else {
    expect newick.write_first_fit(tree, choices, root_score) fails ChoiceError(error)
      and error.reasons.size == choices.size
      and newick.write_first_fit(moved, choices, root_score) fails ChoiceError(again)
      and again == error
  }
}
