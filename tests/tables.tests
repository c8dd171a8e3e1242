// Generates NEXUS files, and checks that their tables give each species its own name.

import random { Rng }
import ../newick
import ../src/errors { ReadError }
import ../src/tree { Tree }
import ./helpers { expect_refusal, names, read_one }
import ./samples { is_species, pick, random_tree }

// Which tables a block's trees are numbered by.
type Numbering = taxlabels | translate | both

fn gap(edit rng: Rng) -> Text {
  pick(edit rng, [" ", " ", "\t", "\r\n", "[don't; end; [1 X,]]", " [tree t = (X,Y);] "])
}

fn command(words: [Str], edit rng: Rng) -> Text {
  var text = pick(edit rng, [words[0], words[0].upper_ascii()])
  for word in words[1..] { text.add("{gap(edit rng)}{word}") }
  "{text};{gap(edit rng)}"
}

fn in_either_quotes(name: Str, edit rng: Rng) -> Text {
  samples.quoted(name, pick(edit rng, ["'", `"`]))
}

// Its inner nodes' names and scores include numbers that a table has too.
fn plain_tree(edit rng: Rng) -> Tree {
  var tree = random_tree(edit rng, 25)
  for edit edge in tree.edges {
    if rng.below(3) == 0 { edge.branch.support = "{rng.between(1, 3)}" }
  }

  // A species that's named by a number has a test of its own.
  for node in 0..tree.nodes.size {
    if is_species(tree, node) { tree.nodes[node].name.add("s") }
  }

  tree
}

fn shuffled_species(tree: Tree, edit rng: Rng) -> List<Text> {
  var species = samples.species_under(tree, tree.root)
  rng.shuffle(edit species)
  species
}

// Returns a file up to its first tree, in which `species[0]` has the number 1.
fn heading(species: [Text], numbering: Numbering, edit rng: Rng) -> Text {
  var text = "#NEXUS{gap(edit rng)}"
  if numbering is not :translate {
    // TRANSLATE wins, whatever order the taxa are in.
    var taxa = species.map(name => in_either_quotes(name, edit rng))
    if numbering is :both { rng.shuffle(edit taxa) }
    list = taxa.join(gap(edit rng))
    text.add(command(["begin", "Taxa"], edit rng))
    text.add(command(["dimensions", "ntax={taxa.size}"], edit rng))
    text.add(command(["taxlabels", list], edit rng))
    text.add(command(["end"], edit rng))
  }

  text.add(command(["begin", "Trees"], edit rng))
  if numbering is not :taxlabels {
    var entries = List<Text>()
    for index, name in species {
      entries.push("{index + 1}{gap(edit rng)}{in_either_quotes(name, edit rng)}")
    }

    rng.shuffle(edit entries)
    list = entries.join(pick(edit rng, [",", " ,\n"]))
    text.add(command(["translate", list], edit rng))
  }

  text
}

// Most species are written as their numbers, and a few by name.
fn tree_command(tree: Tree, species: [Text], edit rng: Rng) -> Text {
  var numbered = copy tree
  for edit node in numbered.nodes {
    if species.find(node.name) is some(index) and rng.below(5) != 0 { node.name = "{index + 1}" }
  }

  command(["tree", "t", "=", newick.write(numbered, :as_given).trim_suffix(";")], edit rng)
}

type Files = List<Numbering> where 1 <= it.size <= 3

test "a numbered tree is the same as the plain one" (seed: u32, files: Files) {
  var rng = random.new(seed), text = "", expected = List<Text>()
  for numbering in files {
    tree = plain_tree(edit rng)
    species = shuffled_species(tree, edit rng)
    text.add(pick(edit rng, ["", "\u{feff}"]))
    text.add(heading(species, numbering, edit rng))
    for _ in 0..2 {
      text.add(tree_command(tree, species, edit rng))
      expected.push(newick.write(tree, :as_given))
    }

    text.add(pick(edit rng, ["end;\n", "EndBlock;", ""]))
  }

  // The numbers put the children in another order, so it's the standard texts that are compared.
  expect newick.read_all(text, :detect).map(tree => newick.write(tree, :as_given)) == expected
}

test "a number that's not in the tables is refused" (seed: u32, numbering: Numbering) {
  var rng = random.new(seed)
  tree = plain_tree(edit rng)
  species = shuffled_species(tree, edit rng)
  before = heading(species, numbering, edit rng)
  for number in ["0", "{species.size + 1}", "9".repeat(30)] {
    expect_refusal("{before}\ntree t = (1,", "{number});", :unknown_number)
  }
}

test "a list of taxa is read just if it has as many as the file says" (seed: u32) {
  var rng = random.new(seed)
  stated = rng.between(1, 5)
  for count in 1..=6 {
    var text = "#NEXUS begin taxa;"
    text.add(command(["dimensions", pick(edit rng, ["ntax", "NTax"]), "=", "{stated}"], edit rng))
    text.add(command(["taxlabels", List.filled_by(count, at => "s{at}").join(" ")], edit rng))
    text.add("end; begin trees; tree t = ({count});")
    if count == stated {
      expect names(read_one(text)) == ["", "s{count - 1}"]
    } else {
      expect newick.read_all(text, :detect) fails ReadError { problem: :wrong_taxon_count, .. }
    }
  }
}

test "a name that's also a key is only translated once" (seed: u32) {
  var rng = random.new(seed)
  species = samples.shuffled_numbers(edit rng, 4).map(index => "{index + 1}")
  for numbering in [Numbering.translate, :both] {
    expect names(read_one("{heading(species, numbering, edit rng)}tree t = (1,2,3,4);"))[1..]
      == species
  }
}

// A plain model of a table. Returns the positions of the entries that a label fits, beginning with
// the one that it gets.
fn entries_of(label: Str, species: [Text], numbering: Numbering) -> List<Size> {
  positions = List<Size>.filled_by(species.size, at => at)
  by_name = positions.filter(at => species[at] == label)
  by_number = positions.filter(at => "{at + 1}" == label)
  Set.of(if numbering is :taxlabels { by_name + by_number } else { by_number + by_name }).keys()
}

test "names that are numbers never cost a tree a species" (seed: u32, numbering: Numbering) {
  var rng = random.new(seed)
  all_names: List<Text> = ["1", "2", "3", "4", "7", "A", "B"]
  for _ in 0..10 {
    species = rng.sample(all_names, 4)
    count = rng.between(2, 4)
    meant = samples.shuffled_numbers(edit rng, 4)
    labels = meant[..count].map(at => pick(edit rng, [species[at], "{at + 1}"]))

    // The last label may be that of a root with one child.
    has_one_child = rng.below(2) == 0
    var text = heading(species, numbering, edit rng), starts = List<Size>()
    text.add(if has_one_child { "tree t = ((" } else { "tree t = (" })
    for at, label in labels {
      if at > 0 {
        text.add(if has_one_child and at == count - 1 { "))" } else { "," })
      }

      text.add("\n")
      starts.push(text.size)
      text.add(in_either_quotes(label, edit rng))
    }

    text.add(if has_one_child { ";" } else { ");" })

    fits = labels.map(label => entries_of(label, species, numbering))
    doubtful = fits.find_where(own => own.size == 2 and fits.count(other => other[0] == own[0]) > 1)
    if doubtful is some(at) {
      expect_refusal(text[..starts[at]], text[starts[at]..], :ambiguous_species)
      continue
    }

    tree = read_one(text)
    found = samples.species_under(tree, tree.root)
    expect (text, Set.of(found).size) == (text, count)
    expect found == fits.map(own => species[own[0]]).sorted()
  }
}

test "the list of taxa doesn't fill a gap in a TRANSLATE table" {
  text = "#NEXUS begin taxa; taxlabels A B; end; begin trees; translate 1 B; tree t = (1,2);"
  expect newick.read_all(text, :detect) fails ReadError { problem: :unknown_number, .. }
}
