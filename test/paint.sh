#!/bin/sh
# Tests the paint limit at real size. It has its own build, so that it can run beside hosts.sh.
set -eu

stet build --lib c reducer.stet -o dist/paint/c
make --silent DIST=dist/paint dist/paint/real_paint
dist/paint/real_paint
