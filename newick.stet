// Reads and writes evolutionary trees in Newick notation.

import scan { Scanner }
import ./src/parser
import ./src/tokens { ReadError }
import ./src/tree { Tree }

// Returns all the trees in a text.
export fn read_all(text: [u8]) -> List<Tree> fails ReadError {
  var trees = List<Tree>()
  read_each(text, tree => {
    trees.push(tree)
    true
  })

  trees
}

// Passes each tree in a text to `visit`, until that returns false. Only one tree is in memory at a
// time. If a tree is damaged, those before it have already been visited.
export fn read_each(text: [u8], visit: fn(Tree) -> Bool) fails ReadError {
  var input = tokens.start(text)
  while next_tree(edit input) is some(tree) {
    if not visit(tree) { return }
  }
}

fn next_tree(edit input: Scanner) -> Tree? {
  var comments = List<Text>()
  tokens.skip_blanks(edit input, edit comments)
  while input.eat(";") { tokens.skip_blanks(edit input, edit comments) }
  if input.is_at_end() { return none }

  var parsed = parser.parse(edit input)
  for node, label in parsed.labels { parsed.tree.nodes[node].name = label.text }
  Tree { ..parsed.tree, comments }
}

// Returns a message for a person, which begins with the line and column.
export fn describe_read_error(error: ReadError) -> Text { "{error}" }
