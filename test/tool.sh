#!/bin/sh
# Tests the C++ header, the scanning tool and README.md's example. Scripts run side by side in the
# package's folder, so each of the others builds in a folder of its own.
set -eu

make --silent --jobs all check-interface

# The tool saves the models that it reports, and says why it stopped.
models=$(mktemp -d)
trap 'rm -r "$models"' EXIT

dist/scan_tool plaque 20000 2000 1 "$models" >"$models/said" 2>"$models/progress"
grep -q '^Reached the target' "$models/said"
grep -q '^[5-9]0%' "$models/progress"
test "$(grep -c '^f ' "$models/before.obj")" = 20000
grep -q "^20000 triangles became $(grep -c '^f ' "$models/after.obj")," "$models/said"

dist/scan_tool bust 20000 100 0.5 "$models" 2>/dev/null | grep -q 'would pass the error limit'

if dist/scan_tool bust 20000 100 -1 "$models" 2>"$models/said"; then exit 1; fi
grep -q 'the error limit has to be 0 or more' "$models/said"

# It prints the paint shift, with a paint limit or without.
dist/scan_tool plaque 180000 3000 0.5 "$models" 2>/dev/null | grep -q '^The paint shift is 5.02 mm'
dist/scan_tool plaque 180000 3000 0.5 "$models" 0.5 >"$models/said" 2>/dev/null
grep -q '^The paint shift is 0.5 mm' "$models/said"
grep -q '^Reached the target' "$models/said"

dist/scan_tool bust 20000 100 inf "$models" 0.5 2>/dev/null | grep -q 'would pass the paint limit'

if dist/scan_tool bust 20000 100 1 "$models" -1 2>"$models/said"; then exit 1; fi
grep -q 'the paint limit has to be 0 or more' "$models/said"

# With no arguments it prints its usage.
status=0
dist/scan_tool >"$models/said" 2>"$models/usage" || status=$?
test "$status" = 2
test ! -s "$models/said"
grep -q '^usage: scan_tool ' "$models/usage"

# It says what's wrong with an argument, and makes no folder.
expect_refused() {
  message=$1
  shift
  status=0
  dist/scan_tool "$@" "$models/out" 2>"$models/said" || status=$?
  test "$status" = 1
  test ! -e "$models/out"
  test "$(cat "$models/said")" = "scan_tool: $message"
}

expect_refused "there's no shape called 'cube'" cube 1000 10 1
expect_refused 'a shape needs at least 32 triangles' bust 31 10 1
expect_refused "'ten' isn't a number that fits there" bust 1000 ten 1

# After Ctrl-C it saves the model as far as it got.
mkfifo "$models/reports"
dist/scan_tool bust 500000 10000 1 "$models/out" >"$models/said" 2>"$models/reports" &
tool=$!
while read -r report; do
  case $report in 10%*) kill -INT "$tool" ;; esac
done <"$models/reports"
wait "$tool"
grep -qx 'Stopped early: canceled.' "$models/said"
left=$(grep -c '^f ' "$models/out/after.obj")
test "$left" -gt 10000
grep -q "^499500 triangles became $left," "$models/said"

# README.md's example runs as it's shown.
block() { sed -n "/^\`\`\`$1\$/,/^\`\`\`\$/p" README.md | sed '1d;$d'; }
block cpp >"$models/example.cpp"
block sh >"$models/example.sh"
ln -s "$PWD/hosts" "$PWD/dist" "$models"
(cd "$models" && sh -e example.sh >said)
grep -q '^[0-9]* triangles, within about 0\.[0-5][0-9] mm$' "$models/said"
