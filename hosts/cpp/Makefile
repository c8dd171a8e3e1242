# Builds the C++ programs against the library, which has to be in dist/c already.
# Run it from the project's top, as `make -f hosts/cpp/Makefile`.
CFLAGS = -O2
CXXFLAGS = -std=c++17 -O2 -Wall -Wextra -Werror -pthread -isystem dist/c
LIBRARY = dist/newick_rt.o dist/newick_try.o dist/c/libnewick.a

all: dist/reroot dist/tests dist/large

dist/%.o: dist/c/%.c dist/c/newick.h
	$(CC) $(CFLAGS) -c $< -o $@

dist/%: hosts/cpp/%.cpp hosts/cpp/newick.hpp $(LIBRARY)
	$(CXX) $(CXXFLAGS) $< $(LIBRARY) -o $@

.SECONDARY:
