// A small caller, which reads trees from standard input and prints each in its standard form.
#include <algorithm>
#include <charconv>
#include <iostream>
#include <iterator>
#include <map>
#include <optional>

#include "newick.hpp"

namespace {

const char *const usage =
    "usage: reroot [--names | --scores] [--score-once]\n"
    "              [--edges | --node N | --edge N | --outgroup NAME... | --midpoint |\n"
    "               --try NAME... [--try NAME...]... [--midpoint]]\n";

enum class Flag {
  none, names, scores, score_once, edges, node, edge, outgroup, midpoint, try_group
};

// All the parsing goes by this one list, so a new option can't be taken for a name after `--try`.
Flag flag_of(const std::string &arg) {
  static const std::map<std::string, Flag> flags = {
      {"--names", Flag::names},
      {"--scores", Flag::scores},
      {"--score-once", Flag::score_once},
      {"--edges", Flag::edges},
      {"--node", Flag::node},
      {"--edge", Flag::edge},
      {"--outgroup", Flag::outgroup},
      {"--midpoint", Flag::midpoint},
      {"--try", Flag::try_group},
  };
  auto found = flags.find(arg);
  return found == flags.end() ? Flag::none : found->second;
}

struct Options {
  newick::InnerLabels inner_labels = newick::InnerLabels::detect;
  newick::RootScore root_score = newick::RootScore::as_is;
  newick::Root root;
  std::vector<newick::Choice> choices;  // If there are any, they're used in place of the root.
  bool lists_edges = false;
};

std::optional<int64_t> parse_index(const std::string &text) {
  uint32_t index = 0;
  const char *end = text.data() + text.size();
  auto [stop, error] = std::from_chars(text.data(), end, index);
  if (error != std::errc() || stop != end) return std::nullopt;
  return index;
}

// Taken for a name, one of these would be ignored, and the batch would run without it.
bool is_option(const std::string &arg) { return flag_of(arg) != Flag::none; }

std::optional<std::vector<newick::Choice>> parse_choices(const std::vector<std::string> &args) {
  std::vector<newick::Choice> choices;
  auto next = args.begin();
  while (next != args.end() && flag_of(*next) == Flag::try_group) {
    auto first_name = next + 1;
    next = std::find_if(first_name, args.end(), is_option);
    if (next == first_name) return std::nullopt;
    choices.push_back(newick::Choice::group({first_name, next}));
  }

  if (next != args.end() && flag_of(*next) == Flag::midpoint) {
    choices.push_back(newick::Choice::midpoint());
    next++;
  }
  if (next != args.end()) return std::nullopt;
  return choices;
}

std::optional<Options> parse_options(std::vector<std::string> args) {
  Options options;
  auto eat = [&](Flag flag) {
    if (args.empty() || flag_of(args[0]) != flag) return false;
    args.erase(args.begin());
    return true;
  };

  if (eat(Flag::names)) {
    options.inner_labels = newick::InnerLabels::names;
  } else if (eat(Flag::scores)) {
    options.inner_labels = newick::InnerLabels::scores;
  }
  if (eat(Flag::score_once)) options.root_score = newick::RootScore::once;
  if (args.empty()) return options;

  Flag flag = flag_of(args[0]);
  if (flag == Flag::edges && args.size() == 1) {
    if (options.root_score == newick::RootScore::once) return std::nullopt;
    options.lists_edges = true;
  } else if (flag == Flag::midpoint && args.size() == 1) {
    options.root = newick::Root::midpoint();
  } else if (flag == Flag::try_group) {
    std::optional<std::vector<newick::Choice>> choices = parse_choices(args);
    if (!choices) return std::nullopt;
    options.choices = *choices;
  } else if (flag == Flag::outgroup && args.size() > 1) {
    options.root = newick::Root::outgroup({args.begin() + 1, args.end()});
  } else if ((flag == Flag::node || flag == Flag::edge) && args.size() == 2) {
    std::optional<int64_t> index = parse_index(args[1]);
    if (!index) return std::nullopt;
    options.root = flag == Flag::node ? newick::Root::node(*index) : newick::Root::edge(*index);
  } else {
    return std::nullopt;
  }
  return options;
}

void print_edges(const newick::Tree &tree) {
  std::cout << "edge\tparent\tchild\tname\tlength\tsupport\n";
  for (size_t i = 0; i < tree.edges.size(); i++) {
    const newick::Edge &edge = tree.edges[i];
    std::cout << i << '\t' << edge.parent << '\t' << edge.child << '\t'
              << tree.nodes[edge.child].name << '\t' << edge.branch.length << '\t'
              << edge.branch.support << '\n';
  }
}

// Writes a message to standard error as it is, with any line breaks that a name in it has.
void report(int64_t tree_number, const std::string &message) {
  std::cerr << "reroot: tree " + std::to_string(tree_number) + ": " + message + '\n';
}

// A batch's log has one line for each tree, so here a line break is spelled as \n or \r.
void report_on_one_line(int64_t tree_number, const std::string &message) {
  std::string line;
  for (char c : message) line += c == '\n' ? "\\n" : c == '\r' ? "\\r" : std::string(1, c);
  report(tree_number, line);
}

// The tree gets an empty line, so that later trees keep their lines.
void leave_out(int64_t tree_number, const std::string &reason) {
  std::cout << '\n';
  report_on_one_line(tree_number, reason);
}

// Prints exactly one line. Returns false if the tree had to be left out.
bool print_first_fit(const newick::Tree &tree, int64_t tree_number, const Options &options) {
  try {
    newick::Rooted rooted = newick::write_first_fit(tree, options.choices, options.root_score);
    if (rooted.text.find('\n') != std::string::npos ||
        rooted.text.find('\r') != std::string::npos) {
      leave_out(tree_number, "its text has a line break");
      return false;
    }

    std::string message = "used choice " + std::to_string(rooted.choice + 1);
    if (!rooted.ignored.empty()) message += ", and ignored";
    for (const std::string &name : rooted.ignored) message += " '" + name + "'";
    std::cout << rooted.text << '\n';
    report_on_one_line(tree_number, message);
    return true;
  } catch (const newick::ChoiceError &error) {
    leave_out(tree_number, std::string("nothing fits: ") + error.what());
    return false;
  }
}

}  // namespace

int main(int argc, char **argv) {
  std::ios::sync_with_stdio(false);
  std::optional<Options> options = parse_options({argv + 1, argv + argc});
  if (!options) {
    std::cerr << usage;
    return 2;
  }

  int64_t trees_done = 0;
  bool all_written = true;
  auto print = [&](newick::Tree tree) {
    if (options->lists_edges) {
      print_edges(tree);
    } else if (!options->choices.empty()) {
      if (!print_first_fit(tree, trees_done + 1, *options)) all_written = false;
    } else {
      std::cout << newick::write(tree, options->root, options->root_score) << '\n';
    }
    trees_done++;
    return true;
  };

  try {
    std::string text(std::istreambuf_iterator<char>(std::cin), {});
    newick::read_each(text, print, options->inner_labels);
  } catch (const std::exception &error) {
    report(trees_done + 1, error.what());  // No line follows it, so it can take several.
    return 1;
  }

  if (std::cout.flush()) return all_written ? 0 : 1;
  std::cerr << "reroot: couldn't write the output\n";
  return 1;
}
