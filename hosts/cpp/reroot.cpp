// A small caller, which reads trees from standard input and prints each in its standard form.
#include <charconv>
#include <iostream>
#include <iterator>
#include <optional>

#include "newick.hpp"

namespace {

const char *const usage =
    "usage: reroot [--names | --scores]\n"
    "              [--edges | --node N | --edge N | --outgroup NAME... | --midpoint]\n";

struct Options {
  newick::InnerLabels inner_labels = newick::InnerLabels::detect;
  newick::Root root;
  bool lists_edges = false;
};

std::optional<int64_t> parse_index(const std::string &text) {
  uint32_t index = 0;
  const char *end = text.data() + text.size();
  auto [stop, error] = std::from_chars(text.data(), end, index);
  if (error != std::errc() || stop != end) return std::nullopt;
  return index;
}

std::optional<Options> parse_options(std::vector<std::string> args) {
  Options options;
  if (!args.empty() && (args[0] == "--names" || args[0] == "--scores")) {
    options.inner_labels =
        args[0] == "--names" ? newick::InnerLabels::names : newick::InnerLabels::scores;
    args.erase(args.begin());
  }
  if (args.empty()) return options;

  if (args[0] == "--edges" && args.size() == 1) {
    options.lists_edges = true;
  } else if (args[0] == "--midpoint" && args.size() == 1) {
    options.root = newick::Root::midpoint();
  } else if (args[0] == "--outgroup" && args.size() > 1) {
    options.root = newick::Root::outgroup({args.begin() + 1, args.end()});
  } else if ((args[0] == "--node" || args[0] == "--edge") && args.size() == 2) {
    std::optional<int64_t> index = parse_index(args[1]);
    if (!index) return std::nullopt;
    options.root = args[0] == "--node" ? newick::Root::node(*index) : newick::Root::edge(*index);
  } else {
    return std::nullopt;
  }
  return options;
}

void print_edges(const newick::Tree &tree) {
  std::cout << "edge\tparent\tchild\tname\tlength\tsupport\n";
  for (size_t i = 0; i < tree.edges.size(); i++) {
    const newick::Edge &edge = tree.edges[i];
    std::cout << i << '\t' << edge.parent << '\t' << edge.child << '\t'
              << tree.nodes[edge.child].name << '\t' << edge.branch.length << '\t'
              << edge.branch.support << '\n';
  }
}

}  // namespace

int main(int argc, char **argv) {
  std::ios::sync_with_stdio(false);
  std::optional<Options> options = parse_options({argv + 1, argv + argc});
  if (!options) {
    std::cerr << usage;
    return 2;
  }

  int64_t trees_done = 0;
  auto print = [&](newick::Tree tree) {
    if (options->lists_edges) {
      print_edges(tree);
    } else {
      std::cout << newick::write(tree, options->root) << '\n';
    }
    trees_done++;
    return true;
  };

  try {
    std::string text(std::istreambuf_iterator<char>(std::cin), {});
    newick::read_each(text, print, options->inner_labels);
  } catch (const std::exception &error) {
    std::cerr << "reroot: tree " << trees_done + 1 << ": " << error.what() << '\n';
    return 1;
  }

  if (std::cout.flush()) return 0;
  std::cerr << "reroot: couldn't write the output\n";
  return 1;
}
