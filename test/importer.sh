#!/bin/sh
# Adds the package to a new project, and proves and runs the README's examples there. A `must` line,
# or a `proved require` on a `pub` function, would make each importer redo the package's proofs.
set -eu

package=$PWD
project=$(mktemp -d)
trap 'rm -rf "$project"' EXIT
cd "$project"

stet new . tool empty
stet add "$package" local/inflight
rm -f src/*.tests

run_example() {
  awk -v wanted="$1" '/^```/ { fences++; next } fences == 2 * wanted - 1' "$package/README.md" \
    > src/main.stet
  stet prove
  stet run src/main.stet > output
}

run_example 1
grep -qx 'perform receipt' output

run_example 2
grep -qx 'screen pack' output
grep -qx 'fraud_check for pack' output

run_example 3
grep -qx 'deposit repay' output
grep -qx 'repay for book' output
