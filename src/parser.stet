// Reads the parentheses of one tree. It doesn't recurse, since a tree can be as deep as it has
// species, and the caller's stack may be small.

import scan { Scanner }
import ./decimal
import ./errors { Damage, Problem, error_at, error_here }
import ./gaps
import ./tree { Edge, Node, Tree }
import ./words { Word, WordKind }

// The kind of file that a tree is in, and the kinds of word that the tree has there.
pub table Format | label: WordKind | length: WordKind {
  plain          | :plain_label    | :plain_length
  nexus          | :nexus_label    | :nexus_length
}

// A tree whose nodes have no names yet, and each node's label, which may be a name or a score.
pub data Parsed { tree: Tree, labels: List<Word> }

// Returns whether a parent comes before its children, and edge `i` leads to node `i + 1`.
pub spec fn Parsed.is_numbered(self) -> Bool {
  @labels.size == @tree.nodes.size
    and @tree.edges.size == @tree.nodes.size - 1
    and every index, edge in @tree.edges { edge.parent < edge.child and edge.child == index + 1 }
}

const no_label = Word { text: "", is_quoted: false, offset: 0 }

// Reads up to and including the semicolon. Without one, the text may have been cut short.
pub fn parse(edit input: Scanner, format: Format) -> Parsed {
  // With only blanks and comments before the semicolon, this would make up an unnamed species.
  proved require gaps.can_begin_tree(input)
  claim if succeeds {
    result.is_numbered() and input.rest.size < old input.rest.size
  }

  var parsed = Parsed { tree: Tree { nodes: [Node {}], edges: [] }, labels: [no_label] }
  var node = parsed.open_groups(edit input, 0)
  parsed.read_ending(edit input, node, format)

  while node != 0 {
    invariant input.rest.size <= old input.rest.size
    invariant parsed.is_numbered() and node < parsed.labels.size
    decreases input.rest.size

    parent = parsed.tree.edges[node - 1].parent
    if input.eat(",") {
      sibling = parsed.add_child(parent)
      node = parsed.open_groups(edit input, sibling)
    } else if input.eat(")") {
      node = parent
    } else {
      fail unexpected(input, :expected_separator)
    }

    parsed.read_ending(edit input, node, format)
  }

  if not input.eat(";") { fail unexpected(input, :expected_semicolon) }
  parsed
}

fn unexpected(input: Scanner, problem: Problem) -> Damage {
  error_here(input, if input.is_at_end() { :unfinished_tree } else { problem })
}

fn Parsed.add_child(edit self, parent: Size) -> Size {
  child = @tree.nodes.size
  @tree.nodes.push(Node {})
  @tree.edges.push(Edge { parent, child })
  @labels.push(no_label)
  child
}

// Reads the opening parentheses at the start of a subtree, and returns its first leaf.
fn Parsed.open_groups(edit self, edit input: Scanner, top: Size) -> Size {
  proved require @is_numbered(), top < @labels.size
  claim input.rest.size <= old input.rest.size
  claim if succeeds { @is_numbered() and result < @labels.size }

  var node = top
  loop {
    decreases input.rest.size

    gaps.skip_blanks(edit input, edit @tree.nodes[node].comments)
    if not input.eat("(") { return node }
    node = @add_child(node)
  }
}

// Reads the label, length and comments that end a node.
fn Parsed.read_ending(edit self, edit input: Scanner, node: Size, format: Format) {
  proved require @is_numbered(), node < @labels.size
  claim input.rest.size <= old input.rest.size
  claim @is_numbered() and @labels.size == old @labels.size

  gaps.skip_blanks(edit input, edit @tree.nodes[node].comments)
  @labels[node] = words.read(edit input, format.label)
  gaps.skip_blanks(edit input, edit @tree.nodes[node].comments)
  if not input.eat(":") { return }

  edit branch = @tree.branch_above(node)
  gaps.skip_blanks(edit input, edit branch.comments)
  length = words.read(edit input, format.length)
  if not decimal.can_parse(length.text) { fail error_at(length.offset, :bad_length) }
  branch.length = length.text
  gaps.skip_blanks(edit input, edit branch.comments)
}
