#!/bin/sh
# Checks that each program in README.md runs, and prints what the comments on its prints say.
set -eu

. test/common.sh
make_importer

awk '
  /^```stet$/ { file = "example_" ++count; next }
  /^```$/ { file = "" }
  file { print > file }
' "$package/README.md"

for example in example_*; do
  cp "$example" src/main.stet
  sed -n 's|.*Console\.print(.*)  // ||p' "$example" > wanted
  stet run src/main.stet > printed 2> report || fail "This should run."
  diff wanted printed > report || fail "This doesn't print what it says."
done
