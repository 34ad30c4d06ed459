#!/bin/sh
# Runs each example in README.md, and compares what it prints with the block that comes after it.
set -e
rm -rf tmp/readme
mkdir -p tmp/readme
awk '
  /^    import local\// { count++; file = "tmp/readme/example" count ".stet"; sub("local/", "") }
  /^That prints:/ { file = "tmp/readme/example" count ".out"; next }
  /^    / && file { print substr($0, 5) > file; next }
  /./ { file = "" }
' README.md

for example in tmp/readme/example1 tmp/readme/example2; do
  stet run "$example.stet" | diff "$example.out" -
done
