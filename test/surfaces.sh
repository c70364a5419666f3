#!/bin/sh
# Tests what becomes of a surface's shape, at real size.
exec make --silent --jobs DIST=dist/surfaces check-carving check-deviation check-thin_walls
