#!/bin/sh
# Runs test/largest.py, and then makes every request decades overdue. Together they take over a
# minute, so the gate doesn't run this:
#
#     stet build && PROGRAM=tmp/main slow/overdue_board.sh
set -e
script=$(realpath "$(dirname "$0")/../test/largest.py")
program=$(realpath "$PROGRAM")
folder=$(mktemp -d)
trap 'rm -rf "$folder"' EXIT
cd "$folder"
PROGRAM=$program PORT=${PORT:-8099} "$script" --overdue
