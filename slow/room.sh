#!/bin/sh
# Runs test/room.stet up to the largest size that the command accepts, which takes minutes of CPU.
set -eu
cd "$(dirname "$0")/.."
stet build test/room.stet -o tmp/room
tmp/room 1000
