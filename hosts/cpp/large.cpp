// Runs the shapes that would show up recursion or quadratic work, and prints how long each took.
// Its argument is the number of species, which has to be even.
#include <chrono>
#include <cstdlib>
#include <iostream>

#include "newick.hpp"

namespace {

std::string repeated(const std::string &text, int count) {
  std::string all;
  for (int i = 0; i < count; i++) all += text;
  return all;
}

// These sort in the order of their numbers.
std::string species(int number) { return "s" + std::to_string(100'000'000 + number); }

void expect_written(const char *title, const std::string &text,
                    const std::function<std::string(const newick::Tree &)> &write,
                    const std::string &wanted) {
  auto start = std::chrono::steady_clock::now();
  std::string written;
  newick::read_each(text, [&](newick::Tree tree) {
    written += write(tree);
    return true;
  });

  std::chrono::duration<double> time = std::chrono::steady_clock::now() - start;
  std::cout << title << ": " << text.size() << " bytes in " << time.count() << " s" << std::endl;
  if (written == wanted) return;
  std::cerr << title << " was written wrongly\n";
  std::exit(1);
}

void expect_text(const char *title, const std::string &text, const newick::Root &root,
                 const std::string &wanted) {
  auto write = [&](const newick::Tree &tree) { return newick::write(tree, root); };
  expect_written(title, text, write, wanted);
}

// Each inner branch has a score of its own. `end` is the length of the first and the last species.
std::string ladder_text(int size, const std::string &end) {
  std::string text = repeated("(", size - 2) + species(0) + ":" + end;
  for (int i = 1; i < size - 2; i++) text += "," + species(i) + ":1)" + std::to_string(i) + ":0.1";
  return text + "," + species(size - 2) + ":1," + species(size - 1) + ":" + end + ");";
}

// The root moves to the far end, so every branch turns round.
void ladder(int size) {
  std::string wanted = "(" + species(0) + ":0.5";
  for (int i = 1; i < size - 1; i++) wanted += ",(" + species(i) + ":1";
  wanted += "," + species(size - 1) + ":1";
  for (int i = size - 3; i >= 1; i--) wanted += ")" + std::to_string(i) + ":0.1";
  wanted += "):0.5);";
  expect_text("a ladder", ladder_text(size, "1"), newick::Root::outgroup({species(0)}), wanted);
}

// With an even number of species, the midpoint halves the middle branch.
void ladder_from_its_midpoint(const char *title, int size, const std::string &end,
                              newick::RootScore root_score = newick::RootScore::as_is) {
  int middle = size / 2 - 1;
  auto close = [&](int i) { return ")" + std::to_string(i) + (i == middle ? ":0.05" : ":0.1"); };
  std::string wanted = repeated("(", middle + 1) + species(0) + ":" + end;
  for (int i = 1; i <= middle; i++) wanted += "," + species(i) + ":1" + close(i);
  for (int i = middle + 1; i < size - 1; i++) wanted += ",(" + species(i) + ":1";
  wanted += "," + species(size - 1) + ":" + end;
  for (int i = size - 3; i > middle; i--) wanted += close(i);
  wanted += root_score == newick::RootScore::once ? "):0.05" : close(middle);

  auto write = [&](const newick::Tree &tree) {
    return newick::write(tree, newick::Root::midpoint(), root_score);
  };
  expect_written(title, ladder_text(size, end), write, wanted + ");");
}

// Every inner node is at the midpoint, and the first species is at the bottom.
void flat_ladder(int size) {
  std::string text = repeated("(", size - 2) + species(0) + ":1";
  for (int i = 1; i < size - 2; i++) text += "," + species(i) + ":1):0";
  text += "," + species(size - 2) + ":1," + species(size - 1) + ":1);";

  std::string wanted = "(" + species(0) + ":1," + species(1) + ":1";
  for (int i = 2; i < size - 1; i++) wanted += ",(" + species(i) + ":1";
  wanted += "," + species(size - 1) + ":1" + repeated("):0", size - 3) + ");";

  // This gets there after a long group that's absent, and one that's out of place.
  std::vector<std::string> absent;
  for (int i = 0; i < size / 4; i++) absent.push_back(species(size + i));
  std::vector<newick::Choice> choices = {newick::Choice::group(absent),
                                         newick::Choice::group({species(0), species(2)}),
                                         newick::Choice::midpoint()};
  auto write = [&](const newick::Tree &tree) {
    return newick::write_first_fit(tree, choices).text;
  };
  expect_written("a flat ladder's last choice", text, write, wanted);
}

void star_with_a_table(int size) {
  std::string table, numbers, names;
  for (int i = 0; i < size; i++) {
    std::string comma = i == 0 ? "" : ",";
    table += comma + std::to_string(i + 1) + " " + species(i);
    numbers += comma + std::to_string(i * 7919LL % size + 1);
    names += comma + species(i);
  }

  std::string text = "#NEXUS begin trees; translate " + table + "; tree t = (" + numbers + "); end;";
  expect_text("a star with a table", text, {}, "(" + names + ");");
}

// Every label is one species' key and another's name.
void star_with_numbers_for_names(int size) {
  auto number = [](int i) { return std::to_string(100'000'000 + i); };
  std::string table, numbers;
  for (int i = 0; i < size; i++) {
    std::string comma = i == 0 ? "" : ",";
    table += comma + number(i) + " " + number((i + 1) % size);
    numbers += comma + number(i);
  }

  std::string text = "#NEXUS begin trees; translate " + table + "; tree t = (" + numbers + ");";
  expect_text("numbers for names", text, {}, "(" + numbers + ");");
}

// Every comparison of two siblings has to go all the way down.
void unnamed_twins(int size) {
  std::string twins;
  for (int leaves = 1; leaves < size; leaves *= 2) twins = "(" + twins + "," + twins + ")";
  expect_text("balanced twins", twins + ";", {}, twins + ";");

  std::string ladder = repeated("(,", size / 2) + repeated(")", size / 2);
  std::string text = "(" + ladder + "," + ladder + ");";
  expect_text("twin ladders", text, {}, text);
}

void many_samples(int size) {
  std::string sample = "tree t = [&U] ((1:1e-1,2:2e-1)[&prob=0.9]:3e-1,3:4e-1,4:5e-1);\n";
  expect_text("many samples",
              "#NEXUS begin trees; translate 1 A,2 B,3 C,4 D;" + repeated(sample, size / 4),
              newick::Root::outgroup({"A", "B"}),
              repeated("((A:0.1,B:0.2)0.9:0.15,(C:0.4,D:0.5)0.9:0.15);", size / 4));
}

// Beginning a block mustn't take longer for all the taxa that came before.
void many_blocks(int size) {
  std::string taxa;
  for (int i = 0; i < size / 4 + 1; i++) taxa += " " + species(i);
  std::string blocks = repeated("begin trees; tree t = (2,1); end;\n", size / 4);
  expect_text("many blocks", "#NEXUS begin taxa; taxlabels" + taxa + "; end;" + blocks, {},
              repeated("(" + species(0) + "," + species(1) + ");", size / 4));
}

// Everything else that a text can have any number of.
void many_repeats(int size) {
  auto many = [&](const char *text) { return repeated(text, size / 4); };
  std::string trees = "begin trees; tree t = (B,A);";
  expect_text("many lists", "#NEXUS " + many("begin taxa; taxlabels A B;") + trees, {}, "(A,B);");
  expect_text("many tables", "#NEXUS " + many("begin trees; translate 1 A;") + trees, {}, "(A,B);");
  expect_text("many files", many("#NEXUS begin trees; tree t = (B,A);"), {}, many("(A,B);"));
  expect_text("many commands", "#NEXUS " + trees + many("title t;\n"), {}, "(A,B);");
  expect_text("many words", "#NEXUS " + trees + many("row 'a'[b]\n") + ";", {}, "(A,B);");
  expect_text("many joined words", "#NEXUS " + trees + many("a-'b;'-") + many("5'#") + ";", {},
              "(A,B);");
  expect_text("many comments", "((B,A)" + many("[&a=1]") + ",C);", {}, "((A,B),C);");
  expect_text("many fields", "((B,A)[&" + many("a={\"=\"},") + "],C);", {}, "((A,B),C);");
  expect_text("many apostrophes", "((B,A)[&" + many("a='x,") + many("a='',") + "B=9],C);", {},
              "((A,B)9,C);");
  expect_text("many blanks", "((B,A)[" + many(" \n") + "95 ],C);", {}, "((A,B)95,C);");
  expect_text("many quotes", "(A,\"" + many("\"\"") + "\");", {}, "('" + many("\"") + "',A);");
  expect_text("many quoted names", "(" + many("\"A a\",") + "B);", {}, "(" + many("'A a',") + "B);");
}

void long_length(int size) {
  std::string half = "0." + repeated("1", size);
  expect_text("a long length", "(A:0." + repeated("2", size) + ",B:0);", newick::Root::edge(0),
              "(A:" + half + ",B:" + half + ");");
}

}  // namespace

int main(int argc, char **argv) {
  int size = argc == 2 ? std::atoi(argv[1]) : 0;
  if (size < 4 || size % 2 != 0) {
    std::cerr << "usage: large SPECIES\n";
    return 2;
  }

  ladder(size);
  ladder_from_its_midpoint("a ladder's midpoint", size, "1");
  ladder_from_its_midpoint("the same with its score once", size, "1", newick::RootScore::once);

  // Every total along the ladder has all of these digits.
  std::string digits = repeated("7", size / 4);
  ladder_from_its_midpoint("the same with long ends", size, digits + "." + digits);
  flat_ladder(size);
  star_with_a_table(size);
  star_with_numbers_for_names(size);
  unnamed_twins(size);
  many_samples(size);
  many_blocks(size);
  many_repeats(size);
  long_length(size);
}
