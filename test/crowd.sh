#!/bin/sh
# Runs bench/crowd.stet as a user would build it. Tests and development builds check the claims as
# they run, and some of those go through all the jobs.
set -eu

folder=$(mktemp -d)
trap 'rm -rf "$folder"' EXIT

stet build bench/crowd.stet -o "$folder/crowd"
"$folder/crowd"
