#!/bin/sh
# Checks the rules about time, which only mean something of an optimized build.
set -eu

for name in stalls reading; do
  stet build "bench/$name.stet" -o "tmp/$name"
  "tmp/$name"
done
