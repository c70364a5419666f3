# Builds the C++ programs into dist/, from the library that's in dist/c.
CFLAGS = -O2
CXXFLAGS = -std=c++17 -O2 -Wall -Wextra -Werror -Idist/c
LIBRARY = dist/reducer_rt.o dist/reducer_try.o dist/c/libreducer.a

PROGRAMS = dist/scan_tool dist/tests dist/real_size

all: $(PROGRAMS)

dist/%.o: dist/c/%.c dist/c/reducer.h
	$(CC) $(CFLAGS) -c $< -o $@

$(PROGRAMS): dist/%: hosts/cpp/%.cpp $(wildcard hosts/cpp/*.hpp) $(LIBRARY)
	$(CXX) $(CXXFLAGS) $< $(LIBRARY) -pthread -o $@

.PHONY: all
