#!/bin/sh
# Adds the package to a new program, which is the README's first example, and proves and runs that.
# A `proved require` on a pub or internal function would make each such program redo our proofs.
set -eu

package=$PWD
folder=$(mktemp -d)
trap 'rm -rf "$folder"' EXIT

stet new "$folder/app" tool empty
cd "$folder/app"
stet add "$package" local/carousel
echo '  may use Clock, tasks' >> package.stet
awk '/^```/ { if (inside) exit; inside = 1; next } inside' "$package/README.md" > src/main.stet

stet prove
stet run src/main.stet > output
grep -x 'reads saved       2,048' output
