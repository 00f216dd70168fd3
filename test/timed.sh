#!/bin/sh
# Checks the rules about time, which only mean something of an optimized build.
set -eu

stet build bench/stalls.stet -o tmp/stalls
tmp/stalls
