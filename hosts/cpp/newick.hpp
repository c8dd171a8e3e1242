// The library's C++17 interface. Its values are ordinary ones that own their memory, errors are
// exceptions, and calls share no state, so any thread can make them. newick.h, which the build
// writes, describes each field and each call.
#pragma once

#include <cstdint>
#include <exception>
#include <functional>
#include <stdexcept>
#include <string>
#include <string_view>
#include <utility>
#include <vector>

#include "newick.h"

namespace newick {

struct Node {
  std::string name;
  std::vector<std::string> comments{};
};

// `length` and `support` are as they were written, or empty if there's none.
struct Branch {
  std::string length{};
  std::string support{};
  std::vector<std::string> comments{};
};

struct Edge {
  int64_t parent = 0;
  int64_t child = 0;
  Branch branch{};
};

struct Tree {
  std::string name;
  std::vector<Node> nodes;
  std::vector<Edge> edges;
  int64_t root = 0;
  Branch stem;
  std::vector<std::string> comments;
};

enum class InnerLabels : newick_InnerLabels {
  detect = newick_InnerLabels_detect,
  names = newick_InnerLabels_names,
  scores = newick_InnerLabels_scores,
};

// With `once`, a root that has exactly two children has their score on the first alone. Two
// different scores both stay.
enum class RootScore : newick_RootScore {
  as_is = newick_RootScore_as_is,
  once = newick_RootScore_once,
};

// Where to write a tree from. The default is its own root.
struct Root {
  static Root node(int64_t node) { return {newick_Root_node, node}; }
  static Root edge(int64_t edge) { return {newick_Root_edge, edge}; }
  static Root outgroup(std::vector<std::string> names) {
    return {newick_Root_outgroup, 0, std::move(names)};
  }
  static Root midpoint() { return {newick_Root_midpoint}; }

  uint8_t kind = newick_Root_as_given;
  int64_t index = 0;
  std::vector<std::string> names{};
};

// One entry in a list of roots to try. A group ignores names that aren't species of the tree.
struct Choice {
  static Choice group(std::vector<std::string> names) {
    return {newick_Choice_group, std::move(names)};
  }
  static Choice midpoint() { return {newick_Choice_midpoint}; }

  uint8_t kind;
  std::vector<std::string> names{};
};

// `choice` is the position of the one that was used, and `ignored` has its ignored names in order.
struct Rooted {
  std::string text;
  int64_t choice = 0;
  std::vector<std::string> ignored;
};

// A plain Error means that a call was stopped: memory ran out, or an argument had a negative number
// or a string that isn't UTF-8.
struct Error : std::runtime_error {
  using std::runtime_error::runtime_error;
};

struct ReadError : Error {
  ReadError(const std::string &message, const newick_ReadError &error)
      : Error(message), problem(error.problem), line(error.line), column(error.column) {}

  newick_Problem problem;
  int64_t line;
  int64_t column;
};

struct WriteError : Error {
  WriteError(const std::string &message, uint8_t kind) : Error(message), kind(kind) {}

  uint8_t kind;  // Such as newick_WriteError_not_a_tree.
};

// No choice fits. `reasons` has one for each, in order, so it's empty if there were no choices.
struct ChoiceError : Error {
  ChoiceError(const std::string &message, std::vector<WriteError> reasons)
      : Error(message), reasons(std::move(reasons)) {}

  std::vector<WriteError> reasons;
};

namespace detail {

// Holds all that the library allocates for one call, including its result. It has to be hidden from
// other shared objects, as the C types are.
class __attribute__((visibility("hidden"))) Heap {
 public:
  Heap() = default;
  Heap(const Heap &) = delete;
  Heap &operator=(const Heap &) = delete;
  ~Heap() { newick_free_heap(&heap_); }

  template <class Function, class... Arguments>
  void call(Function function, Arguments... arguments) {
    if (function(&heap_, arguments...) != newick_RETURNED) throw Error(newick_stopped());
  }

 private:
  newick_Heap heap_{};
};

inline std::string from_c(const newick_Text &text) {
  return text.size == 0 ? std::string() : std::string(text.data, text.size);
}

inline std::vector<std::string> from_c(const newick_TextList &list) {
  std::vector<std::string> texts;
  for (size_t i = 0; i < list.size; i++) texts.push_back(from_c(list.data[i]));
  return texts;
}

inline Branch from_c(const newick_Branch &branch) {
  return {from_c(branch.length), from_c(branch.support), from_c(branch.comments)};
}

inline Tree from_c(const newick_Tree &source) {
  Tree tree{from_c(source.name), {}, {}, source.root, from_c(source.stem), from_c(source.comments)};
  tree.nodes.reserve(source.nodes.size);
  for (size_t i = 0; i < source.nodes.size; i++) {
    const newick_Node &node = source.nodes.data[i];
    tree.nodes.push_back({from_c(node.name), from_c(node.comments)});
  }

  tree.edges.reserve(source.edges.size);
  for (size_t i = 0; i < source.edges.size; i++) {
    const newick_Edge &edge = source.edges.data[i];
    tree.edges.push_back({edge.parent, edge.child, from_c(edge.branch)});
  }
  return tree;
}

// These borrow their argument, which a capacity of 0 tells the library. They leave out comments,
// since those aren't written.
inline newick_Text to_c(const std::string &text) { return {text.data(), text.size(), 0}; }

inline newick_Branch to_c(const Branch &branch) {
  return {to_c(branch.length), to_c(branch.support), {}};
}

inline std::vector<newick_Text> to_c(const std::vector<std::string> &texts) {
  std::vector<newick_Text> list;
  for (const std::string &text : texts) list.push_back(to_c(text));
  return list;
}

class __attribute__((visibility("hidden"))) BorrowedTree {
 public:
  explicit BorrowedTree(const Tree &tree) {
    nodes_.reserve(tree.nodes.size());
    for (const Node &node : tree.nodes) nodes_.push_back({to_c(node.name), {}});

    edges_.reserve(tree.edges.size());
    for (const Edge &edge : tree.edges) {
      edges_.push_back({edge.parent, edge.child, to_c(edge.branch)});
    }

    tree_.nodes = {nodes_.data(), nodes_.size(), 0};
    tree_.edges = {edges_.data(), edges_.size(), 0};
    tree_.root = tree.root;
    tree_.stem = to_c(tree.stem);
  }
  BorrowedTree(const BorrowedTree &) = delete;
  BorrowedTree &operator=(const BorrowedTree &) = delete;

  const newick_Tree *get() const { return &tree_; }

 private:
  std::vector<newick_Node> nodes_;
  std::vector<newick_Edge> edges_;
  newick_Tree tree_{};
};

inline WriteError describe(Heap &heap, const newick_WriteError &error) {
  newick_Text message;
  heap.call(newick_try_describe_write_error, &error, &message);
  return WriteError(from_c(message), error.kind);
}

inline ChoiceError describe(Heap &heap, const newick_ChoiceError &error) {
  std::vector<WriteError> reasons;
  for (size_t i = 0; i < error.reasons.size; i++) {
    reasons.push_back(describe(heap, error.reasons.data[i]));
  }

  newick_Text message;
  heap.call(newick_try_describe_choice_error, &error, &message);
  return ChoiceError(from_c(message), std::move(reasons));
}

// An exception is held here until the library has returned, so that it never unwinds through it.
struct Visitor {
  const std::function<bool(Tree)> &visit;
  std::exception_ptr thrown{};

  static bool call(void *context, const newick_Tree *tree) {
    auto &self = *static_cast<Visitor *>(context);
    try {
      return self.visit(from_c(*tree));
    } catch (...) {
      self.thrown = std::current_exception();
      return false;
    }
  }
};

}  // namespace detail

// Passes each tree to `visit`, until that returns false. Throws ReadError.
inline void read_each(std::string_view text, const std::function<bool(Tree)> &visit,
                      InnerLabels inner_labels = InnerLabels::detect) {
  detail::Heap heap;
  detail::Visitor visitor{visit};
  newick_Bytes bytes{reinterpret_cast<const uint8_t *>(text.data()), text.size()};
  newick_NothingOrReadError result;
  heap.call(newick_try_read_each, bytes, static_cast<newick_InnerLabels>(inner_labels),
            detail::Visitor::call, &visitor, &result);
  if (visitor.thrown) std::rethrow_exception(visitor.thrown);
  if (result.kind == newick_NothingOrReadError_ok) return;

  newick_Text message;
  heap.call(newick_try_describe_read_error, &result.failed, &message);
  throw ReadError(detail::from_c(message), result.failed);
}

// Returns all the trees in a text. Throws ReadError.
inline std::vector<Tree> read_all(std::string_view text,
                                  InnerLabels inner_labels = InnerLabels::detect) {
  std::vector<Tree> trees;
  auto keep = [&](Tree tree) {
    trees.push_back(std::move(tree));
    return true;
  };
  read_each(text, keep, inner_labels);
  return trees;
}

// Returns the tree's standard text from a root. Throws WriteError.
inline std::string write(const Tree &tree, const Root &root = {},
                         RootScore root_score = RootScore::as_is) {
  detail::BorrowedTree borrowed(tree);
  std::vector<newick_Text> names = detail::to_c(root.names);

  newick_Root chosen{};
  chosen.kind = root.kind;
  if (root.kind == newick_Root_node) chosen.node = root.index;
  if (root.kind == newick_Root_edge) chosen.edge = root.index;
  if (root.kind == newick_Root_outgroup) chosen.outgroup = {names.data(), names.size(), 0};

  detail::Heap heap;
  newick_TextOrWriteError result;
  heap.call(newick_try_write, borrowed.get(), &chosen, static_cast<newick_RootScore>(root_score),
            &result);
  if (result.kind == newick_TextOrWriteError_ok) return detail::from_c(result.ok);
  throw detail::describe(heap, result.failed);
}

// Writes the tree from the first of the choices that fits it. Throws ChoiceError if none does, and
// WriteError if the tree can't be written from any root.
inline Rooted write_first_fit(const Tree &tree, const std::vector<Choice> &choices,
                              RootScore root_score = RootScore::as_is) {
  detail::BorrowedTree borrowed(tree);
  std::vector<std::vector<newick_Text>> groups(choices.size());
  std::vector<newick_Choice> list(choices.size());
  for (size_t i = 0; i < choices.size(); i++) {
    groups[i] = detail::to_c(choices[i].names);
    list[i].kind = choices[i].kind;
    list[i].group = {groups[i].data(), groups[i].size(), 0};
  }

  detail::Heap heap;
  newick_RootedOrChoiceErrorOrWriteError result;
  heap.call(newick_try_write_first_fit, borrowed.get(),
            newick_ChoiceSlice{list.data(), list.size()}, static_cast<newick_RootScore>(root_score),
            &result);
  if (result.kind == newick_RootedOrChoiceErrorOrWriteError_ok) {
    return {detail::from_c(result.ok.text), result.ok.choice, detail::from_c(result.ok.ignored)};
  }

  if (result.failed.kind == newick_ChoiceErrorOrWriteError_WriteError) {
    throw detail::describe(heap, result.failed.WriteError);
  }
  throw detail::describe(heap, result.failed.ChoiceError);
}

}  // namespace newick
