#!/bin/sh
# Runs bench/slow_disk.stet as a user would build it. It takes two minutes, on an idle machine.
set -eu

folder=$(mktemp -d)
trap 'rm -rf "$folder"' EXIT

stet build bench/slow_disk.stet -o "$folder/slow_disk"
"$folder/slow_disk"
