#!/bin/sh
# Tries the built program, $PROGRAM, on a real disk. It runs in an empty folder.
set -eu

printf 'region,district,facility\nNorth,Hill,Ash\nNorth,Hill,Birch\n' > facilities.csv
printf 'facility,item,count\nAsh,gloves,10\n' > january.csv
"$PROGRAM" db init --allowance 1M
"$PROGRAM" db seal 2026-01 --facilities facilities.csv january.csv
"$PROGRAM" db status | grep -q 2026-01
