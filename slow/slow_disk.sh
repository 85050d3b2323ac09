#!/bin/sh
# This takes two minutes, and needs an idle machine.
exec test/optimized.sh slow/slow_disk.stet
