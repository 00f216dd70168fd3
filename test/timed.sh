#!/bin/sh
# Runs the checks in timed/. They only mean something of an optimized build, and are kept out of
# this folder because its scripts run side by side, which would slow them.
set -eu

for name in stalls reading; do
  stet build "timed/$name.stet" -o "tmp/$name"
  "tmp/$name"
done
