# Builds the C++ programs into dist/, from the library that's in dist/c.
DIST = dist
CFLAGS = -O2
CXXFLAGS = -std=c++17 -O2 -Wall -Wextra -Werror -I$(DIST)/c
LIBRARY = $(DIST)/reducer_rt.o $(DIST)/reducer_try.o $(DIST)/c/libreducer.a

PROGRAMS = $(addprefix $(DIST)/,scan_tool tests real_size real_paint real_copies real_thin real_spikes)

all: $(PROGRAMS)

$(DIST)/%.o: $(DIST)/c/%.c $(DIST)/c/reducer.h
	$(CC) $(CFLAGS) -c $< -o $@

$(PROGRAMS): $(DIST)/%: hosts/cpp/%.cpp $(wildcard hosts/cpp/*.hpp) $(LIBRARY)
	$(CXX) $(CXXFLAGS) $< $(LIBRARY) -pthread -o $@

.PHONY: all
