// A small caller, which reads trees from standard input and prints each in its standard form.
#include <algorithm>
#include <charconv>
#include <iostream>
#include <iterator>
#include <optional>

#include "newick.hpp"

namespace {

const char *const usage =
    "usage: reroot [--names | --scores] [--score-once]\n"
    "              [--edges | --node N | --edge N | --outgroup NAME... | --midpoint |\n"
    "               --try NAME... [--try NAME...]... [--midpoint]]\n";

struct Options {
  newick::InnerLabels inner_labels = newick::InnerLabels::detect;
  newick::RootScore root_score = newick::RootScore::as_is;
  newick::Root root;
  std::vector<newick::Choice> choices;  // If there are any, they're used in place of the root.
  bool lists_edges = false;
};

std::optional<int64_t> parse_index(const std::string &text) {
  uint32_t index = 0;
  const char *end = text.data() + text.size();
  auto [stop, error] = std::from_chars(text.data(), end, index);
  if (error != std::errc() || stop != end) return std::nullopt;
  return index;
}

// Taken for a name, one of these would be ignored, and the batch would run without it.
bool is_option(const std::string &arg) {
  return arg == "--names" || arg == "--scores" || arg == "--score-once" || arg == "--edges" ||
         arg == "--node" || arg == "--edge" || arg == "--outgroup" || arg == "--midpoint" ||
         arg == "--try";
}

std::optional<std::vector<newick::Choice>> parse_choices(const std::vector<std::string> &args) {
  std::vector<newick::Choice> choices;
  auto next = args.begin();
  while (next != args.end() && *next == "--try") {
    auto first_name = next + 1;
    next = std::find_if(first_name, args.end(), is_option);
    if (next == first_name) return std::nullopt;
    choices.push_back(newick::Choice::group({first_name, next}));
  }

  if (next != args.end() && *next == "--midpoint") {
    choices.push_back(newick::Choice::midpoint());
    next++;
  }
  if (next != args.end()) return std::nullopt;
  return choices;
}

std::optional<Options> parse_options(std::vector<std::string> args) {
  Options options;
  if (!args.empty() && (args[0] == "--names" || args[0] == "--scores")) {
    options.inner_labels =
        args[0] == "--names" ? newick::InnerLabels::names : newick::InnerLabels::scores;
    args.erase(args.begin());
  }
  if (!args.empty() && args[0] == "--score-once") {
    options.root_score = newick::RootScore::once;
    args.erase(args.begin());
  }
  if (args.empty()) return options;

  if (args[0] == "--edges" && args.size() == 1) {
    if (options.root_score == newick::RootScore::once) return std::nullopt;
    options.lists_edges = true;
  } else if (args[0] == "--midpoint" && args.size() == 1) {
    options.root = newick::Root::midpoint();
  } else if (args[0] == "--try") {
    std::optional<std::vector<newick::Choice>> choices = parse_choices(args);
    if (!choices) return std::nullopt;
    options.choices = *choices;
  } else if (args[0] == "--outgroup" && args.size() > 1) {
    options.root = newick::Root::outgroup({args.begin() + 1, args.end()});
  } else if ((args[0] == "--node" || args[0] == "--edge") && args.size() == 2) {
    std::optional<int64_t> index = parse_index(args[1]);
    if (!index) return std::nullopt;
    options.root = args[0] == "--node" ? newick::Root::node(*index) : newick::Root::edge(*index);
  } else {
    return std::nullopt;
  }
  return options;
}

void print_edges(const newick::Tree &tree) {
  std::cout << "edge\tparent\tchild\tname\tlength\tsupport\n";
  for (size_t i = 0; i < tree.edges.size(); i++) {
    const newick::Edge &edge = tree.edges[i];
    std::cout << i << '\t' << edge.parent << '\t' << edge.child << '\t'
              << tree.nodes[edge.child].name << '\t' << edge.branch.length << '\t'
              << edge.branch.support << '\n';
  }
}

// Writes one line to standard error, even if a name in the message has a line break.
void report(int64_t tree_number, const std::string &message) {
  std::string line = "reroot: tree " + std::to_string(tree_number) + ": ";
  for (char c : message) line += c == '\n' ? "\\n" : c == '\r' ? "\\r" : std::string(1, c);
  std::cerr << line + '\n';
}

// The tree gets an empty line, so that later trees keep their lines.
void leave_out(int64_t tree_number, const std::string &reason) {
  std::cout << '\n';
  report(tree_number, reason);
}

// Prints exactly one line. Returns false if the tree had to be left out.
bool print_first_fit(const newick::Tree &tree, int64_t tree_number, const Options &options) {
  try {
    newick::Rooted rooted = newick::write_first_fit(tree, options.choices, options.root_score);
    if (rooted.text.find('\n') != std::string::npos ||
        rooted.text.find('\r') != std::string::npos) {
      leave_out(tree_number, "its text has a line break");
      return false;
    }

    std::string message = "used choice " + std::to_string(rooted.choice + 1);
    if (!rooted.ignored.empty()) message += ", and ignored";
    for (const std::string &name : rooted.ignored) message += " '" + name + "'";
    std::cout << rooted.text << '\n';
    report(tree_number, message);
    return true;
  } catch (const newick::ChoiceError &error) {
    leave_out(tree_number, std::string("nothing fits: ") + error.what());
    return false;
  }
}

}  // namespace

int main(int argc, char **argv) {
  std::ios::sync_with_stdio(false);
  std::optional<Options> options = parse_options({argv + 1, argv + argc});
  if (!options) {
    std::cerr << usage;
    return 2;
  }

  int64_t trees_done = 0;
  bool all_written = true;
  auto print = [&](newick::Tree tree) {
    if (options->lists_edges) {
      print_edges(tree);
    } else if (!options->choices.empty()) {
      if (!print_first_fit(tree, trees_done + 1, *options)) all_written = false;
    } else {
      std::cout << newick::write(tree, options->root, options->root_score) << '\n';
    }
    trees_done++;
    return true;
  };

  try {
    std::string text(std::istreambuf_iterator<char>(std::cin), {});
    newick::read_each(text, print, options->inner_labels);
  } catch (const std::exception &error) {
    std::cerr << "reroot: tree " << trees_done + 1 << ": " << error.what() << '\n';
    return 1;
  }

  if (std::cout.flush()) return all_written ? 0 : 1;
  std::cerr << "reroot: couldn't write the output\n";
  return 1;
}
