#!/bin/sh
# Runs the built program, $PROGRAM, with its output going to a disk that's full.
set -eu

[ -w /dev/full ] || { echo "there's no /dev/full" > "$SKIP_FILE"; exit 0; }
printf 'wording: {a}\nblank a: 1..9999\nanswer: a\n' > in

check() {
  code=0
  "$PROGRAM" "$@" > /dev/full 2> err || code=$?
  [ "$code $(cat err)" = '2 variants: "standard output": the disk is full' ] ||
    { echo "$* exited with $code: $(cat err)"; exit 1; }
}

check count in
check report in
check show in 1
check batch in 1
check batch in 9999  # This fails partway, and not just at the end.
check --help
check count --help
