#!/bin/sh
# Tests the paint limit at real size.
exec make --silent DIST=dist/paint check-paint
