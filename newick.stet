// Reads and writes evolutionary trees in Newick notation.

import ./src/choices { Choice, ChoiceError, Rooted, reason_for }
import ./src/divisions
import ./src/drawings
import ./src/errors { ReadError }
import ./src/graph { Weight }
import ./src/labels { InnerLabels }
import ./src/reader { Reader }
import ./src/rooting { Root }
import ./src/sources
import ./src/tree { Branch, Tree, WriteError }
import ./src/writer { RootScore }

// Returns all the trees in a text, which is plain Newick or a NEXUS file.
export fn read_all(text: [u8], inner_labels: InnerLabels) -> List<Tree> fails ReadError {
  // **Bad input.** No text can crash the reader, overflow its stack or keep it running forever.
  claim never panics
  claim terminates

  var trees = List<Tree>()
  read_each(text, inner_labels, tree => {
    trees.push(tree)
    true
  })

  trees
}

// Passes each tree in a text to `visit`, until that returns false. Only one tree is in memory at a
// time. If a tree is damaged, those before it have already been visited.
export fn read_each(text: [u8], inner_labels: InnerLabels, visit: fn(Tree) -> Bool)
    fails ReadError {
  source = sources.decode(text)
  var trees = Reader.new(source, inner_labels)
  while trees.next_tree() is some(tree) {
    decreases trees.unread()

    if not visit(tree) { return }
  }
}

// Returns the tree's standard text from a root. It ends with its semicolon.
// Comments aren't written, since most of what they say stops being true under another root.
export fn write(tree: Tree, root: Root, root_score: RootScore = :as_is) -> Text fails WriteError {
  // **Distances, scores and species.** From any root, the graph that's printed has the caller's
  // species, each two as far apart as they were, and each division with just its old scores.
  // - Reading a length's digits, and spelling a node's label and length, are only tested.
  claim before writer.write(printed, top, _, _) {
    graph.of(tree) returns given and divisions.is_rerooting(given, tree.root, printed, top)
  }

  // The stem is only written above the old root.
  claim before writer.write(_, top, written, _) {
    graph.is_weight_of(written, if top == tree.root { tree.stem } else { Branch {} })
  }

  // **Order.** The text is that graph's, and is the same for any order of its children.
  claim if succeeds and root_score is :as_is {
    any writer.write(printed, top, written, _) returned _ {
      drawings.is_standard_text(result, printed, top, written)
    }
  }

  // **Score once.** It's that same text, but for the score of a root's two children.
  claim if succeeds and root_score is :once {
    any writer.write(printed, top, written, _) returned _ {
      drawings.has_score_once(result, printed, top, written)
    }
  }

  // From its own root, it's the tree just as it was given.
  claim if succeeds and root is :as_given and root_score is :as_is {
    drawings.is_standard_text(result, graph.of(tree), tree.root, graph.weight_of(tree.stem))
  }

  claim if succeeds and root is :as_given and root_score is :once {
    drawings.has_score_once(result, graph.of(tree), tree.root, graph.weight_of(tree.stem))
  }

  var unrooted = graph.of(tree)
  stem = graph.weight_of(tree.stem)
  top = rooting.place(edit unrooted, tree, root)

  // The stem leads to the old root from outside the tree, so it says nothing about a new one.
  above = if top == tree.root { stem } else { Weight { length: none, support: "" } }
  writer.write(unrooted, top, above, root_score)
}

// Writes the tree from the first of the choices that fits it. Fails with a WriteError only for what
// `write` refuses from any root.
export fn write_first_fit(tree: Tree, choices: [Choice], root_score: RootScore = :as_is) -> Rooted
    fails WriteError | ChoiceError {
  // The text is one that `write` returned for this tree, so all of its claims carry over.
  claim if succeeds {
    result.choice < choices.size
      and choices[result.choice].attempt_on(tree).root is some(root)
      and write(tree, root, root_score) returns text
      and result.text == text
      and result.ignored == choices[result.choice].attempt_on(tree).ignored
  }

  // No earlier choice fits.
  claim if succeeds {
    every choice in choices[..result.choice] { is_refused(tree, choice) }
  }

  // The choice that's used fits without score once too, which is how `is_refused` judges them.
  claim if succeeds and choices[result.choice].attempt_on(tree).root is some(root) {
    write(tree, root, :as_is) never fails
  }

  // The list is only refused if no choice fits, and then there's a reason for each.
  claim if fails ChoiceError(error) {
    error.reasons.size == choices.size and every choice in choices { is_refused(tree, choice) }
  }

  // Edges that don't make a tree, and lengths that aren't decimals, are refused whatever the
  // choices.
  claim (fails WriteError) == (graph.of(tree) fails or graph.weight_of(tree.stem) fails)

  _ = graph.of(tree)
  _ = graph.weight_of(tree.stem)

  var reasons = List<WriteError>()
  for index, choice in choices {
    attempt = choice.attempt_on(tree)
    root = attempt.root else {
      reasons.push(:none_of_the_group)
      continue
    }

    text = write(tree, root, root_score) catch refusal {
      reasons.push(reason_for(refusal))
      continue
    }

    return Rooted { text, choice: index, ignored: attempt.ignored }
  }

  fail ChoiceError { reasons }
}

spec fn is_refused(tree: Tree, choice: Choice) -> Bool {
  if choice.attempt_on(tree).root is some(root) { write(tree, root) fails } else { true }
}

// Returns a message for a person, which begins with the line and column.
export fn describe_read_error(error: ReadError) -> Text { "{error}" }

// Returns a message for a person.
export fn describe_write_error(error: WriteError) -> Text { "{error}" }

// Returns a message for a person, with each choice's reason. It counts them from 1.
export fn describe_choice_error(error: ChoiceError) -> Text { "{error}" }
