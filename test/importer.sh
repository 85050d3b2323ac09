#!/bin/sh
# Adds the package to a new program, and proves and runs the README's three examples in it.
# A `proved require` on a pub or internal function would make each such program redo our proofs.
set -eu

package=$PWD
folder=$(mktemp -d)
trap 'rm -rf "$folder"' EXIT

stet new "$folder/app" tool empty
cd "$folder/app"
stet add "$package" local/carousel
echo '  may use Clock, tasks' >> package.stet

run_example() {
  awk -v wanted="$1" '/^```/ { inside = /stet/ && ++seen == wanted; next } inside' \
    "$package/README.md" > src/main.stet
  stet needs --fix
  stet prove
  stet run src/main.stet > output
}

run_example 1
grep -x 'reads saved       2,048' output

seq 100000 > ledger.dat
run_example 2
grep -x '100000 lines' output

run_example 3
grep -x '3 reads' output
