#!/bin/sh
# A large country's month, of 20,000 facilities and 200 items, checked against sums made by awk.
set -eu
export LC_ALL=C

awk 'BEGIN {
  print "region,district,facility"
  for (f = 0; f < 20000; f++) printf "R%02d,D%03d,F%d\n", f % 25, f % 500, f
}' > facilities.csv

# Every 17th facility sends nothing, and the others leave out a few items.
awk 'BEGIN {
  srand(1); print "facility,item,count"
  for (f = 0; f < 20000; f++) for (i = 0; i < 200; i++)
    if (f % 17 && rand() < 0.98) printf "F%d,I%03d,%d\n", f, i, rand() * 2000
}' > first.csv

# One district resubmits, with a new item.
awk 'BEGIN {
  srand(2); print "facility,item,count"
  for (f = 0; f < 20000; f += 500) for (i = 50; i <= 200; i++)
    printf "F%d,I%03d,%d\n", f, i, rand() * 2000
}' > again.csv

awk -F, 'FNR > 1 {
  district = substr($1, 2) % 500
  if (district == 0 && FILENAME == "first.csv") next
  used[district, $2] += $3; reported[district, $2]++
} END {
  for (d = 0; d < 500; d++) for (i = 0; i <= 200; i++) {
    item = sprintf("I%03d", i); n = reported[d, item]
    printf "2026-01,R%02d,D%03d,%s,%s,%d,%d\n", d % 25, d, item, n ? used[d, item] : "", n, 40 - n
  }
}' first.csv again.csv | sort > expected

# Checks the totals, and that they came from a file whose name ends in $1.
check_totals() {
  "$PROGRAM" db total 2026-01 --by district --by item --explain > out 2> err
  tail -n +2 out | cmp - expected
  grep -qF "$1" err
}

"$PROGRAM" db init --allowance 1M
"$PROGRAM" db seal 2026-01 --facilities facilities.csv first.csv
"$PROGRAM" db resubmit 2026-01 again.csv
check_totals .batch
"$PROGRAM" db summarize
check_totals .1.district-item.summary
"$PROGRAM" db merge 2026-01
check_totals .3.district-item.summary

test "$(cat db/*.summary | wc -c)" -le 1048576
"$PROGRAM" db total 2026-01 --by facility --by item > out
test "$(wc -l < out)" -eq $((20000 * 201 + 1))

# February lacks the resubmission and its new item. awk averages the two months' totals, in which
# 80 reports were due from each district.
"$PROGRAM" db seal 2026-02 --facilities facilities.csv first.csv
"$PROGRAM" db total 2026-01 2026-02 --by district --by item | awk -F, 'NR > 1 {
  key = $2 "," $3 "," $4
  used[key] += $5; reported[key] += $6
} END {
  for (key in reported) {
    n = reported[key]
    average = n ? sprintf("%.2f", int(used[key] * 80 * 100 / (n * 2) + 0.5) / 100) : ""
    printf "2026-01,2026-02,%s,%s,%d,%d\n", key, average, n, 80 - n
  }
}' | sort > averages
"$PROGRAM" db total 2026-01 2026-02 --by district --by item --average > out
tail -n +2 out | cmp - averages
"$PROGRAM" db total 2026-01 2026-02 --by facility --by item --average > out
test "$(wc -l < out)" -eq $((20000 * 201 + 1))
"$PROGRAM" db unseal 2026-02 --discard-reports

# A list of one facility is refused, and each of the others that reported is named.
head -n 2 facilities.csv > short.csv
code=0
"$PROGRAM" db relist 2026-01 --facilities short.csv 2> err || code=$?
test "$code" -eq 1
awk -F, 'FNR > 1 && $1 != "F0" && !seen[$1]++ { print $1 }' first.csv again.csv | sort > reporters
grep -o 'F[0-9][0-9]*' err | cmp - reporters

# Every facility is renamed, and moves with its district to a region with a new name.
awk -F, 'NR == 1 { print $0 ",formerly" } NR > 1 { printf "S%s,%s,G%s,%s\n", $1, $2, $3, $3 }' \
  facilities.csv > right.csv
test "$("$PROGRAM" db relist 2026-01 --facilities right.csv)" \
  = "2026-01: 0 added, 0 removed, 20000 moved, 20000 renamed"
sed 's/,R/,SR/' expected > moved
mv moved expected
check_totals .4.district-item.summary

code=0
"$PROGRAM" db unseal 2026-01 2> err || code=$?
test "$code" -eq 1
grep -qF "2026-01 has reports from $(($(wc -l < reporters) + 1)) of 20000 facilities" err
"$PROGRAM" db unseal 2026-01 --discard-reports
test "$(echo db/*)" = "db/catalog db/questions"
