#!/bin/sh
# Tests scans as scanners and file formats leave them, at real size.
exec make --silent --jobs DIST=dist/raw_scans check-copies check-spikes
