#!/bin/sh
# Adds the package to a new project, and proves and runs the README's example there. A `must` line,
# or a `proved require` on a `pub` function, would make each importer redo the package's proofs.
set -eu

package=$PWD
project=$(mktemp -d)
trap 'rm -rf "$project"' EXIT
cd "$project"

stet new . tool empty
stet add "$package" local/inflight
rm -f src/*.tests
sed -n '/^```stet$/,/^```$/p' "$package/README.md" | grep -v '^```' > src/main.stet
stet prove
stet run src/main.stet > output
grep -qx 'perform receipt' output
