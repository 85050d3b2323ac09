#!/bin/sh
# Runs bench/waiting.stet as a user would build it. Unoptimized, it takes minutes.
set -eu

folder=$(mktemp -d)
trap 'rm -rf "$folder"' EXIT

stet build bench/waiting.stet -o "$folder/waiting"
"$folder/waiting"
