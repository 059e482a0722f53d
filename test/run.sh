#!/bin/sh
# Takes the built program, $PROGRAM, through a month on a real disk. It runs in an empty folder.
set -eu

# Runs a command, saves what it prints in the files out and err, and checks its exit code.
expect_exit() {
  expected_code=$1
  shift
  code=0
  "$PROGRAM" db "$@" > out 2> err || code=$?
  if [ "$code" != "$expected_code" ]; then
    echo "$*: expected exit code $expected_code, but got $code: $(cat err)"
    exit 1
  fi
}

expect_text() {
  grep -qF -- "$2" "$1" || { echo "expected '$2' in $1, but got: $(cat "$1")"; exit 1; }
}

# Waits until process $1 holds $2 locks. In the line, a question holds one and a change holds two.
wait_for_place() {
  for _ in $(seq 1000); do
    if [ "$(grep -hs '^lock:' /proc/"$1"/fdinfo/* | wc -l)" -ge "$2" ]; then return; fi
    sleep 0.01
  done
  echo "a command never began waiting"
  exit 1
}

{ echo region,district,facility; for n in $(seq 20); do echo "North,Hill,F$n"; done; } > facilities.csv
printf 'facility,item,count\nF1,gloves,10\n' > january.csv

expect_exit 3 status
expect_exit 2 init
expect_exit 0 init --allowance 1M
expect_exit 0 seal 2026-01 --facilities facilities.csv january.csv
expect_exit 1 total 2026-02
expect_exit 0 total 2026-01 --by region
expect_text out 2026-01,North,10,1,19
expect_exit 0 summarize

# Many processes resubmit, merge and ask at once, and no report or question is lost.
pids=
for n in $(seq 2 20); do
  printf 'facility,item,count\nF%s,gloves,1\n' "$n" > "late$n.csv"
  "$PROGRAM" db resubmit 2026-01 "late$n.csv" > /dev/null & pids="$pids $!"
  "$PROGRAM" db total 2026-01 --by region > /dev/null & pids="$pids $!"
  "$PROGRAM" db merge 2026-01 > /dev/null & pids="$pids $!"
done
for pid in $pids; do wait "$pid"; done

expect_exit 0 total 2026-01 --by region --explain
expect_text out 2026-01,North,29,20,0
expect_text err .region.summary
expect_exit 0 status
expect_text out 'asked by region: 21 times'

# While the store is busy, corrections and questions line up, and one of the corrections is killed.
exec 9< db
flock 9
pids=
for n in 1 2 3 4 5 6; do
  printf 'facility,item,count\nF1,gloves,%s\n' "$n" > "turn$n.csv"
  "$PROGRAM" db resubmit 2026-01 "turn$n.csv" > /dev/null 9<&- & change=$!
  wait_for_place "$change" 2
  "$PROGRAM" db total 2026-01 --facility F1 > "seen$n" 9<&- & pids="$pids $!"
  wait_for_place $! 1
  if [ "$n" = 3 ]; then kill -KILL "$change"; else pids="$pids $change"; fi
done
exec 9<&-
for pid in $pids; do wait "$pid"; done
test "$(tail -qn 1 seen? | cut -d, -f5 | tr -d '\n')" = 122456

# An older backup is copied over the folder. Nothing changes while it's refused.
cp -R db backup
expect_exit 0 seal 2026-02 --facilities facilities.csv january.csv
cp backup/* db
cp -R db before
expect_exit 3 summarize
expect_text err 'the catalog is older than the reports in 2026-02.1.batch.'
expect_exit 3 total 2026-01
diff -r before db
mv db/2026-02.1.batch .
expect_exit 0 total 2026-01
