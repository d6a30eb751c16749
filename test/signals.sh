#!/bin/sh
# Interrupts a large `export --out` once it has written some trials, and looks at what's left.
set -eu

"$PROGRAM" init big --size 3000000
"$PROGRAM" feed big --until 3000000 > /dev/null
"$PROGRAM" export big --out whole.csv

for signal in INT TERM HUP; do
  rm -rf out
  mkdir out
  echo old > out/x.csv
  env --default-signal "$PROGRAM" export big --out out/x.csv &  # `&` alone would ignore Ctrl-C.
  for _ in $(seq 3000); do
    if [ -n "$(find out -type f -size +100k)" ]; then break; fi
    sleep 0.01
  done

  code=0
  kill -s $signal $! || true  # It may just have finished.
  wait $! || code=$?
  [ "$(ls -A out)" = x.csv ] || { echo "SIG$signal left" $(ls -A out); exit 1; }
  if ! cmp -s whole.csv out/x.csv; then
    [ "$(cat out/x.csv)" = old ]
    [ "$(kill -l $code)" = $signal ]
  fi
done
