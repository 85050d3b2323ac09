#!/bin/sh
# Runs bench/computing.stet as a user would build it. Unoptimized, it takes minutes.
set -eu

folder=$(mktemp -d)
trap 'rm -rf "$folder"' EXIT

stet build bench/computing.stet -o "$folder/computing"
"$folder/computing"
