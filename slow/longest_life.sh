#!/bin/sh
# Records the largest life that gives a file. It takes over a minute, so the gate doesn't run it.
set -e
cd "$(dirname "$0")/.."
stet build
SITE=site/tmp/site python3 test/sound.py slow/longest_life.js
