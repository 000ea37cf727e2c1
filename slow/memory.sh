#!/bin/sh
# Runs the largest cases of test/memory.stet, which need about 17 GB. Start it in the project's folder.
set -e
stet build test/memory.stet -o tmp/memory
tmp/memory large
