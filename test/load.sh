#!/bin/sh
# Runs load/main.stet. That isn't a script itself, because it would take minutes unoptimized.

set -e
stet build load/main.stet -o tmp/load
tmp/load
