# `make` builds the library and the scanning tool. `make check-NAME` runs test/cpp/NAME.cpp.
DIST = dist
CFLAGS = -O2
CXXFLAGS = -std=c++17 -O2 -Wall -Wextra -Werror -I$(DIST)/c -Ihosts/cpp -Ihosts/scan_tool
HEADERS = hosts/cpp/reducer.hpp hosts/scan_tool/shapes.hpp
LIBRARY = $(DIST)/reducer_rt.o $(DIST)/reducer_try.o $(DIST)/c/libreducer.a
TESTS = $(basename $(notdir $(wildcard test/cpp/*.cpp)))

all: $(DIST)/scan_tool

# This also writes the C files beside it. A release that's already there is used as it is.
$(DIST)/c/libreducer.a: reducer.stet $(wildcard src/*.stet)
	stet build reducer.stet --lib c -o $(DIST)/c

$(DIST)/%.o: $(DIST)/c/libreducer.a
	$(CC) $(CFLAGS) -c $(DIST)/c/$*.c -o $@

$(DIST)/scan_tool: hosts/scan_tool/scan_tool.cpp $(HEADERS) $(LIBRARY)
	$(CXX) $(CXXFLAGS) $< $(LIBRARY) -pthread -o $@

$(TESTS:%=$(DIST)/test_%): $(DIST)/test_%: test/cpp/%.cpp $(wildcard test/cpp/*.hpp) $(HEADERS) $(LIBRARY)
	$(CXX) $(CXXFLAGS) $< $(LIBRARY) -pthread -o $@

$(TESTS:%=check-%): check-%: $(DIST)/test_%
	$<

.PHONY: all $(TESTS:%=check-%)
