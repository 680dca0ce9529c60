#!/bin/sh
# Runs each script in this folder on a new server. They take up to 2 GB of disk, so the gate doesn't.
set -e
cd "$(dirname "$0")/.."
stet build
scratch=$(mktemp -d)
trap 'rm -rf "$scratch"' EXIT
export PROGRAM="$PWD/tmp/main" DATA="$scratch/data" PORT="${PORT:-8099}"
export URL="http://127.0.0.1:$PORT"
for script in ${1:-slow/*.stet}; do
  stet run "$script" 2> "$scratch/log" || { tail "$scratch/log"; exit 1; }
  echo "$script passed"
  rm -rf "$DATA"
done
