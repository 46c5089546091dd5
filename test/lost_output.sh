#!/bin/sh
# Runs the built program, $PROGRAM, with its output going to a full disk.
set -eu

if [ ! -w /dev/full ]; then
  echo "this system has no /dev/full" > "$SKIP_FILE"
  exit 0
fi

code=0
printf 'service db from 1 to 2\nrelease 1\nrelease 2\n' | "$PROGRAM" - > /dev/full 2> errors || code=$?
if [ "$code" != 3 ] || ! grep -q '^rollout: the output is incomplete: .*full' errors; then
  echo "expected exit code 3 and a complaint, but got $code and: $(cat errors)"
  exit 1
fi
