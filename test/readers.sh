#!/bin/sh
# Checks that no command waits for whoever reads an export. Only a real pipe fills up.
set -eu

"$PROGRAM" init t --size 2000
"$PROGRAM" feed t --until 2000 > /dev/null
"$PROGRAM" export t | { read -r _; read -r _; timeout 20 "$PROGRAM" withdraw t 3; cat; } > printed
grep -qx 'withdrawals 1' printed || { echo "the withdrawal waited for the export's reader"; exit 1; }

"$PROGRAM" init start --size 30000
"$PROGRAM" feed start --until 30000 > /dev/null
"$PROGRAM" export start --out before.csv
mkfifo pipe
ln -s pipe link_to_pipe
ln -s /dev/stdout link_to_stdout

# Whichever way an export reaches a reader who has stopped, the other commands go ahead. The reader
# still gets the whole sample as it was.
for route in "> pipe" "--out pipe" "--out link_to_pipe" "--out link_to_stdout > pipe" \
  "--out /dev/stderr 2> pipe"; do
  rm -rf s
  cp -r start s
  eval "\"\$PROGRAM\" export s $route &"
  {
    read -r header
    for command in "withdraw s 1000" "feed s --until 40000" "status s" "export s"; do
      timeout 20 "$PROGRAM" $command > /dev/null || { echo "$command waited for $route"; exit 1; }
    done
    { echo "$header"; cat; } | cmp before.csv -
  } < pipe
  wait $!
done

# A stalled export's copy is private and has no name, so not even kill -9 leaves it.
"$PROGRAM" export s > pipe &
{
  read -r _
  if [ -d /proc/$!/fd ]; then
    copy=$(find /proc/$!/fd -lname '*/s/* (deleted)')
    [ "$(stat -L -c '%a %h' "$copy")" = "600 0" ]
  fi
  kill -KILL $!
} < pipe
wait $! || [ $? -eq 137 ]
[ "$(ls -A s)" = "$(ls -A start)" ]

# No command waits for a named pipe that nobody has opened yet.
timeout 60 "$PROGRAM" export s --out pipe &
sleep 1
timeout 20 "$PROGRAM" withdraw s 900 > /dev/null || { echo "it waited for an unopened pipe"; exit 1; }
[ "$(wc -l < pipe)" -gt 29000 ]
wait $!
