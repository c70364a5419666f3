#!/bin/sh
# Tests thin and small pieces at real size. It has its own build, so that it can run beside the others.
set -eu

stet build --lib c reducer.stet -o dist/thin/c
make --silent DIST=dist/thin dist/thin/real_thin
dist/thin/real_thin
