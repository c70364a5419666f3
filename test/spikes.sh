#!/bin/sh
# Tests scans with dropouts at real size. It has its own build, so that it can run beside the others.
set -eu

stet build --lib c reducer.stet -o dist/spikes/c
make --silent DIST=dist/spikes dist/spikes/real_spikes
dist/spikes/real_spikes
