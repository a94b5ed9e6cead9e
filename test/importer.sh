#!/bin/sh
# Adds the package to a new project, and proves and runs the README's examples there. Each has to
# print just what's shown below it. A `must` line, or a `proved require` on a `pub` function, would
# make each importer redo the package's proofs.
set -eu

package=$PWD
project=$(mktemp -d)
trap 'rm -rf "$project"' EXIT
cd "$project"

stet new . tool empty
stet add "$package" local/inflight
rm -f src/*.tests

# Prints the README's nth block in some language.
block() {
  awk -v fence="\`\`\`$1" -v wanted="$2" '
    /^```/ { is_inside = ($0 == fence && ++seen == wanted); next }
    is_inside
  ' "$package/README.md"
}

for example in 1 2; do
  block stet $example > src/main.stet
  block text $example > expected
  test -s expected
  stet prove
  stet run src/main.stet > output
  diff expected output
done
