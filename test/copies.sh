#!/bin/sh
# Tests merging copies at real size. It has its own build, so that it can run beside the others.
set -eu

stet build --lib c reducer.stet -o dist/copies/c
make --silent DIST=dist/copies dist/copies/real_copies
dist/copies/real_copies
