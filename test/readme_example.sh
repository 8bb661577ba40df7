#!/bin/sh
# Fails unless README.md's example prints just what README.md says that it does.
set -eu

block() { awk -v fence="\`\`\`$1" '/^```/ { is_in = ($0 == fence); next } is_in' README.md; }

# Inside its own project, the package is imported without a scope.
mkdir -p tmp/readme
block stet | sed 's|^import geo/sphere|import sphere|' > tmp/readme/passage.stet
stet run tmp/readme/passage.stet > tmp/readme/printed.txt
block text | diff - tmp/readme/printed.txt
