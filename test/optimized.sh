#!/bin/sh
# Builds test programs as a user would, and runs them side by side: those that it's given, or else
# all of tests/optimized/. Unoptimized, they'd take minutes, and would be timing the checks of
# claims, some of which go through all the jobs.
set -eu

[ $# -gt 0 ] || set -- tests/optimized/*.stet

folder=$(mktemp -d)
trap 'rm -rf "$folder"' EXIT

for source in "$@"; do
  program=$folder/$(basename "$source" .stet)
  stet build "$source" -o "$program" && "$program" && touch "$program.passed" &
done
wait

status=0
for source in "$@"; do
  if [ ! -e "$folder/$(basename "$source" .stet).passed" ]; then
    echo "$source failed" >&2
    status=1
  fi
done
exit $status
