#!/bin/sh
# Runs test/flood.py with a minute for each flood. Run `stet build` first.
set -e
top=$(cd "$(dirname "$0")/.." && pwd)
scratch=$(mktemp -d)
trap 'rm -r "$scratch"' EXIT
cd "$scratch"
PROGRAM="${PROGRAM:-$top/tmp/main}" PORT="${PORT:-9077}" "$top/test/flood.py" --slow
