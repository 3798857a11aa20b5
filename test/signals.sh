#!/bin/sh
# Stops the built program, $PROGRAM, while it's writing. It runs in an empty folder.
set -eu

mkdir -p 't/{{for n in numbers}}{{n}}' home
echo '{{n}}' > 't/{{for n in numbers}}{{n}}/file'
echo "{\"numbers\": [$(seq -s, 100000)]}" > many
echo '{"numbers": [1]}' > one

# Sends a signal once the first file is written, and expects an exit code.
interrupt() {
  "$PROGRAM" t many home/app &
  pid=$!
  until [ -n "$(find home -name file -print -quit)" ]; do kill -0 "$pid"; done
  kill "-$1" "$pid"
  code=0
  wait "$pid" || code=$?
  [ "$code" = "$2" ] || { echo "expected exit code $2 after $1, but got $code"; exit 1; }
}

interrupt TERM 143
[ -z "$(ls -A home)" ]

# A kill leaves a hidden folder, which the next run clears away.
interrupt KILL 137
[ ! -e home/app ]
"$PROGRAM" t one home/app
[ "$(ls -A home)" = app ]
[ "$(ls -A home/app)" = 1 ]
