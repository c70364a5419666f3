#!/bin/sh
# Builds the library and its C++ callers, and runs them. It runs in the package's folder.
set -eu

stet build --lib c reducer.stet -o dist/c
make --silent --jobs=2
dist/tests
