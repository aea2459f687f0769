#!/bin/sh
# Runs test/largest.py at the limits: first with 30 manuscripts of one text, and then with 30 that
# share no word. It takes a few minutes. Usage: slow/limits.sh PROGRAM
set -e
PROGRAM=$(realpath "$1")
script=$(realpath "$(dirname "$0")/../test/largest.py")
PORT=${PORT:-8123}
URL=http://127.0.0.1:$PORT
export PROGRAM PORT URL
folder=$(mktemp -d)
trap 'rm -r "$folder"' EXIT
DATA=$folder/alike "$script" 30 5000 0.02
DATA=$folder/unlike "$script" 30 5000 1
