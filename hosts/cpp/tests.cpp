// Tests what only a C++ caller can show: copying, exceptions, callbacks and threads.
#include <cstdlib>
#include <iostream>
#include <thread>

#include "newick.hpp"

#define EXPECT(condition) expect(condition, #condition, __LINE__)

namespace {

void expect(bool holds, const char *condition, int line) {
  if (holds) return;
  std::cerr << "tests.cpp:" << line << ": expected " << condition << "\n";
  std::exit(1);
}

template <class Exception, class Call>
Exception thrown_by(Call call) {
  try {
    call();
  } catch (const Exception &exception) {
    return exception;
  }
  std::cerr << "expected an exception\n";
  std::exit(1);
}

newick::Tree read_one(std::string_view text) { return newick::read_all(text).at(0); }

void every_field_arrives() {
  newick::Tree tree = read_one("[&R](('a b'[n]:1e-2[e],B)95:2,C)top:0;");
  EXPECT(tree.nodes.size() == 5 && tree.edges.size() == 4 && tree.root == 0);
  EXPECT(tree.comments.at(0) == "&R" && tree.nodes[0].name == "top" && tree.stem.length == "0");
  EXPECT(tree.nodes[2].name == "a b" && tree.nodes[2].comments.at(0) == "n");
  EXPECT(tree.edges[0].branch.support == "95");
  EXPECT(tree.edges[1].parent == 1 && tree.edges[1].child == 2);
  EXPECT(tree.edges[1].branch.length == "1e-2" && tree.edges[1].branch.comments.at(0) == "e");
  EXPECT(newick::write(tree) == "((B,'a b':0.01)95:2,C)top:0;");

  EXPECT(newick::read_all("((A,B)95,C);", newick::InnerLabels::names)[0].nodes[1].name == "95");
  EXPECT(newick::read_all(std::string_view()).empty());
}

void a_caller_can_build_a_tree() {
  newick::Tree tree;
  tree.nodes = {{"B"}, {"A"}, {""}};
  tree.edges = {{2, 0, {"1.50"}}, {2, 1}};
  tree.root = 2;
  EXPECT(newick::write(tree) == "(A,B:1.5);");
}

void each_kind_of_root_arrives() {
  newick::Tree tree = read_one("((A:1,B:2)90:3,C:4,D:5);");
  EXPECT(newick::write(tree, newick::Root::node(1)) == "(A:1,B:2,(C:4,D:5)90:3);");
  EXPECT(newick::write(tree, newick::Root::edge(1)) == "(A:0.5,(B:2,(C:4,D:5)90:3):0.5);");
  EXPECT(newick::write(tree, newick::Root::outgroup({"D", "C"})) ==
         "((A:1,B:2)90:1.5,(C:4,D:5)90:1.5);");
  EXPECT(newick::write(tree, newick::Root::midpoint()) == "((A:1,B:2)90:3,C:4,D:5);");

  auto unknown = thrown_by<newick::WriteError>([&] {
    newick::write(tree, newick::Root::outgroup({"E"}));
  });
  EXPECT(unknown.what() == std::string("the tree has no species 'E'"));
}

void choices_and_their_reasons_arrive() {
  const std::vector<newick::Choice> choices = {newick::Choice::group({"O1", "O2"}),
                                               newick::Choice::group({"Z", "P", "Y"}),
                                               newick::Choice::midpoint()};
  newick::Rooted rooted = newick::write_first_fit(read_one("(A:1,B:1,P:2);"), choices);
  EXPECT(rooted.text == "((A:1,B:1):1,P:1);" && rooted.choice == 1);
  EXPECT(rooted.ignored == std::vector<std::string>({"Z", "Y"}));

  auto unfit = thrown_by<newick::ChoiceError>([&] {
    newick::write_first_fit(read_one("(O1,O2);"), choices);
  });
  EXPECT(unfit.reasons.size() == 3);
  EXPECT(unfit.reasons[0].kind == newick_WriteError_group_is_all_species);
  EXPECT(unfit.reasons[1].what() == std::string("the tree has none of the group"));
  EXPECT(unfit.reasons[2].kind == newick_WriteError_missing_length);

  auto empty = thrown_by<newick::ChoiceError>([] { newick::write_first_fit(read_one("A;"), {}); });
  EXPECT(empty.reasons.empty() && empty.what() == std::string("the list of choices is empty"));

  auto damaged = thrown_by<newick::WriteError>([&] { newick::write_first_fit({}, choices); });
  EXPECT(damaged.kind == newick_WriteError_not_a_tree);
}

void the_score_is_only_written_once_on_request() {
  newick::Tree tree = read_one("((A:1,B:1)90:4,C:1,D:1);");
  const std::string twice = "((A:1,B:1)90:2,(C:1,D:1)90:2);", once = "((A:1,B:1)90:2,(C:1,D:1):2);";
  EXPECT(newick::write(tree, newick::Root::midpoint()) == twice);
  EXPECT(newick::write(tree, newick::Root::midpoint(), newick::RootScore::once) == once);

  const std::vector<newick::Choice> choices = {newick::Choice::midpoint()};
  EXPECT(newick::write_first_fit(tree, choices).text == twice);
  EXPECT(newick::write_first_fit(tree, choices, newick::RootScore::once).text == once);
}

void errors_are_exceptions() {
  auto damaged = thrown_by<newick::ReadError>([] { read_one("(A,\nB\xe9);"); });
  EXPECT(damaged.problem == newick_Problem_not_utf8 && damaged.line == 2 && damaged.column == 2);
  EXPECT(damaged.what() == std::string("line 2, column 2: the text isn't UTF-8"));

  auto empty = thrown_by<newick::WriteError>([] { newick::write({}); });
  EXPECT(empty.kind == newick_WriteError_not_a_tree);

  // These break the rules of the library's types, so the call is stopped before it starts.
  newick::Tree negative = read_one("(A,B);"), latin_1 = negative;
  negative.edges[0].parent = -1;
  latin_1.nodes[1].name = "\xe9";
  thrown_by<newick::Error>([&] { newick::write(negative); });
  thrown_by<newick::Error>([&] { newick::write(latin_1); });
  EXPECT(newick::write(read_one("(B,A);")) == "(A,B);");
}

void a_visitor_can_write_stop_and_throw() {
  std::string written;
  newick::read_each("(B,A);(D,C);(unread", [&](newick::Tree tree) {
    thrown_by<newick::Error>([] { newick::write({"", {}, {}, -1, {}, {}}); });
    written += newick::write(tree);
    return tree.nodes[1].name != "D";
  });
  EXPECT(written == "(A,B);(C,D);");

  thrown_by<std::out_of_range>([] {
    newick::read_each("(A,B);", [](newick::Tree tree) { return tree.nodes.at(3).name.empty(); });
  });
}

void threads_can_share_a_tree() {
  const newick::Tree tree = read_one("((D:1,C:2)90:1,B:3,A:4);");
  std::vector<std::thread> threads;
  for (int i = 0; i < 4; i++) {
    threads.emplace_back([&] {
      for (int round = 0; round < 500; round++) {
        EXPECT(newick::write(read_one(newick::write(tree))) == "(A:4,B:3,(C:2,D:1)90:1);");
        EXPECT(thrown_by<newick::ReadError>([] { read_one("(A"); }).column == 3);
      }
    });
  }
  for (std::thread &thread : threads) thread.join();
}

}  // namespace

int main() {
  every_field_arrives();
  a_caller_can_build_a_tree();
  each_kind_of_root_arrives();
  choices_and_their_reasons_arrive();
  the_score_is_only_written_once_on_request();
  errors_are_exceptions();
  a_visitor_can_write_stop_and_throw();
  threads_can_share_a_tree();
}
