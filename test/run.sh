#!/bin/sh
# Leaves real orphans behind, and checks what the built program, $PROGRAM, makes of them. With
# --only, the result doesn't depend on what else is running, and no other process is looked into.
set -eu

# `sh ./linger NAME` saves its process ID in NAME.pid, and sleeps under that name.
echo 'ln -s "$(command -v sleep)" "$1"; echo $$ > "$1.pid"; exec "./$1" 60' > linger
trap 'kill $(cat ./*.pid)' EXIT

# Runs a shell command in a session of its own, after a pause that ends any burst of starts.
launch() {
  sleep 1.2
  env -i PATH="$PATH" setsid -w bash -c "$1" < /dev/null > /dev/null 2>&1
}

launch 'set -m; sh linger tail | sh linger grep | sh linger tee & sh linger lone &'
launch 'export DEPLOY_KEY=hunter2-red; setsid sh linger web & setsid sh linger worker &'
launch 'export BATCH_KEY=hunter2-blue; setsid sh linger batch &'
launch 'export CACHE_KEY=hunter2-green; setsid sh linger cache &'
launch 'export BATCH_KEY=hunter2-blue CACHE_KEY=hunter2-green; setsid sh linger torn &'
launch '{ setsid sh linger left & setsid sh linger right & } | true'

for name in tail grep tee lone web worker batch cache torn left right; do
  tries=0
  until [ -s $name.pid ] && [ "$(cat "/proc/$(cat $name.pid)/comm")" = $name ]; do
    tries=$((tries + 1))
    [ $tries -lt 100 ] || { echo "$name didn't start"; exit 1; }
    sleep 0.1
  done
done

"$PROGRAM" --only $(cat ./*.pid) > out
cat out

# Prints the origins that a process is drawn under.
origins_of() {
  awk -v name="\"$1\"" '
    !/started/ || /^ +\+/ { next }
    {
      line = $0
      gsub(/│|├|└|╌|─/, " ", line)
      gsub(/\[[0-9]+\]/, "   ", line)
      depth = match(line, /[^ ]/)
      label = substr(line, depth)
      sub(/  .*/, "", label)
      while (top > 0 && depths[top] >= depth) top--
      if (index(label, name)) print labels[top]
      top++; depths[top] = depth; labels[top] = label
    }' out
}

check() { [ "$@" ] || { echo "expected: $*"; exit 1; }; }
says() { grep -qF -- "$1" out || { echo "expected to see: $1"; exit 1; }; }

expect_launch() {
  first=$(origins_of "$1")
  check "${first#(vanished launcher}" != "$first"
  for name in "$@"; do check "$(origins_of "$name")" = "$first"; done
  check "$first" != "$(origins_of lone)"
}

expect_launch tail grep tee
expect_launch web worker
expect_launch left right
check "$(origins_of web)" != "$(origins_of left)"
session=$(cut -d ' ' -f 6 "/proc/$(cat lone.pid)/stat")
check "$(origins_of lone)" = "(vanished leader of session $session)"
check "$(origins_of torn)" = "$(origins_of batch; origins_of cache)"
says 'TIE: one of 2 equally supported origins'
# The evidence for web and worker leads to their variable.
place=$(sed -n 's/.*same \$\([0-9]*:[0-9]*\) (2 of 8 sessions)$/\1/p' out |
  grep -e "^$(cat web.pid):" -e "^$(cat worker.pid):")
check "$(tr '\0' '\n' < "/proc/${place%:*}/environ" | sed -n "${place#*:}p")" = DEPLOY_KEY=hunter2-red
says "in the pipeline of process $(cat tail.pid)"
says "same pipe, inode $(stat -L -c %i "/proc/$(cat left.pid)/fd/1") "
check "$(grep -c -e hunter2 -e "Couldn't" out)" = 0

# whence leaves itself out, so its own ID is no reaper.
status=0
sh -c 'exec "$PROGRAM" --only "$(cat lone.pid)" --reaper $$' > out 2> errors || status=$?
check $status = 1
check ! -s out
grep -qx "whence: there's no process [0-9]* that you can see" errors

"$PROGRAM" --help | grep -q usage
