#!/bin/sh
# Runs large_shop.stet, which takes too long for `stet test --scripts`. Start it from the project's top.
set -e
folder=$(mktemp -d)
trap 'rm -rf "$folder"' EXIT
stet build
stet build slow/large_shop.stet -o "$folder/large_shop"

export PROGRAM="$PWD/tmp/main" PORT="${PORT:-8091}"
cd "$folder"
URL="http://127.0.0.1:$PORT" ./large_shop
