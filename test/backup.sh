#!/usr/bin/env bash
# Takes, checks and restores a backup, by running the commands under "Backups and recovery" in
# README.md. Only the ports and the edition to restore are changed.
#
# It's run as helpers/program.stet describes.
set -eu
trap 'kill $(jobs -p) 2> /dev/null || true' EXIT

edition=17:04cde4be8a10dbcd
sed -n '/^## Backups/,/^## The source/p' "$(dirname "$0")/../README.md" |
  sed "s/9000/$PORT/; s/9100/$((PORT + 1))/; s/8:2fc80d309f8994f2/$edition/" |
  awk '/^    / { if (!in_step) n++; print > ("step" n) } { in_step = /^    / }'

# A server that a step starts is stopped by the id that this leaves.
mkdir tmp
printf '#!/bin/sh\necho $$ > pid\nexec "$PROGRAM" "$@"\n' > tmp/main
chmod +x tmp/main

ask() { (exec 3<>/dev/tcp/127.0.0.1/$PORT; printf "$1" >&3; timeout 1 cat <&3); }
expect() { [ "$1" = "$2" ] || { echo "expected '$2', and got '$1'" >&2; exit 1; }; }

start() {
  rm -f out && mkfifo out
  bash "$1" > out &
  exec 4< out
  read -r -u 4 line
  expect "${line% *}" "listening on"
}

stop() { kill "$(< pid)"; wait; }

# Publishes the records, and waits for the edition however slow the disk is.
append() {
  exec 3<>/dev/tcp/127.0.0.1/$PORT
  printf 'AUTH secret\nAPPEND %d %d\n' "$1" $(($# - 1)) >&3
  for record in "${@:2}"; do printf '%d\n%s\n' ${#record} "$record" >&3; done
  read -r -u 3 line && read -r -u 3 line
  expect "${line% *}" "EDITION $(($1 + $# - 1))"
  exec 3>&-
}

echo "TOKENS=registry:secret tmp/main --listen 127.0.0.1:$PORT --data data" > first_start
start first_start
append 0 '12/3 grant' '12/34 grant' '7/1 grant' '12/3 mortgage' ' 12/3 note' '7/1' $'12/3\tsale' \
  'A/9 grant' '12/3 discharge' 'a/9 grant' '7/1 sale' "7/1 $(printf %1048572s | tr ' ' x)" ''
append 13 '7/1 lease' '8/2 grant' '8/2 mortgage' '8/2 discharge'

# Taking it.
. ./step1
expect "$(< backup/edition)" $edition
stop
. ./step2

# Checking it.
expect "$(bash step3)" whole
start step4
expect "$(bash step5)" END
stop
expect "$(bash step3)" whole

# Restoring it, which never goes over a folder that's there.
expect "$(bash step6)" ""
mv data lost
expect "$(bash step6)" restored
start step7
expect "$(ask 'LATEST\n')" "EDITION ${edition/:/ }"
stop

# A copy isn't whole if any of its files is changed or missing.
for file in $(find backup/data -type f); do
  mv "$file" kept
  expect "$(bash step3 2> /dev/null | grep -x whole)" ""
  { cat kept; echo; } > "$file"
  expect "$(bash step3 2> /dev/null | grep -x whole)" ""
  mv kept "$file"
done
