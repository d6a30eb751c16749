#!/bin/sh
# Checks that no command waits for whoever reads an export. Only a real pipe fills up.
set -eu

"$PROGRAM" init t --size 2000
"$PROGRAM" feed t --until 2000 > /dev/null
"$PROGRAM" export t | { read -r _; read -r _; timeout 20 "$PROGRAM" withdraw t 3; cat; } > printed
grep -qx 'withdrawals 1' printed || { echo "the withdrawal waited for the export's reader"; exit 1; }
