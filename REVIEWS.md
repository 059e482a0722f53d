# Reviews

## 2027-01-08, at 9800b89

### What I tried
All of it was with the built program.
- 300 random histories of 120 commands against a separate model, with counts up to 2^63 - 1, moves,
  renamings, withdrawals and several allowances. All 18,357 answers, both totals and averages,
  matched in value and order, and the summaries kept to the allowance.
- Odd CSV: line endings, byte-order marks, quotes, invisible characters, formulas, the same file
  twice, and the program's output piped back in. Odd options and sizes.
- Each kind of stored file cut short, links, a store inside a store, restored backups, kills during
  `resubmit` and `merge`, and a folder replaced during a change.
- A month of 4 million rows, 360 months, 2,000 resubmissions and 500,000 items. No command took much
  over 3 s.

I didn't try a power cut, a full disk or a second user.

### Bugs, worst first
**1. If the store's folder is replaced during a change, the change destroys reports in the new
folder, and succeeds.**

```sh
awk 'BEGIN { print "region,district,facility"; for (f = 0; f < 20000; f++) print "R,D,F" f }' > list.csv
awk 'BEGIN { print "facility,item,count"; for (n = 0; n < 4e6; n++) print "F" n % 20000 ",I" int(n / 20000) ",1" }' > big.csv
printf 'facility,item,count\nF1,gloves,7\n' > small.csv
./presum db init --allowance 1M
./presum db seal 2026-01 --facilities list.csv small.csv
cp -R db new
./presum new seal 2026-02 --facilities list.csv small.csv
./presum db resubmit 2026-01 big.csv &  # This takes about 2 s.
sleep 0.5; mv db old; mv new db; wait
./presum db total 2026-02
```

- Right: `2026-02,7,1,19999`. The resubmission may fail, or go wholly into either folder, but
  February's accepted report must survive (NOTES.md, rules 5 and 7). README.md's limits on restoring
  a backup don't include this, or say to stop other commands first.
- Seen, in 3 runs of 3: `resubmit` exits with 0 and no warning. `total` says `2026-02 hasn't been
  sealed`, and `2026-02.1.batch` is in neither folder.
- February is also lost if STORE is a link that's pointed at the other folder, or if that folder's
  files are copied over the store. If the new folder is a backup from before a merge, `resubmit`
  exits with 0, and `total 2026-01` then calls the batch damaged or missing.

**2. A no-break space after the heading `month` or `district` turns off its check, so another
month's report replaces this month's.** With README.md's first `seal`:

```sh
printf 'month\302\240,facility,item,count\n2025-12,Ash,gloves,99\n' > december.csv
./presum db resubmit 2026-01 december.csv
./presum db total 2026-01
```

- Right: it's refused, and January stays at 14 (rule 8). That's what happens with an ordinary space
  after the heading, which looks the same. A no-break space around a cell's value counts as a space.
- Seen: `1 report received, 1 changed`, and then `2026-01,99,2,1`, with no warning.
- The same happens with U+3000 after `month`, and with a wrong district under `district` and a
  no-break space. `seal` accepts such a file too, and one that has two byte-order marks before `month`.

**3. A sound row is refused as a second header, for the words in its ignored columns.** This is
minor, since nothing is lost.

```
region,district,facility,level,reports_to,supplied_by
North,Hill,Ash,Facility,District,Region
```

- Right: `seal` accepts this list, since other columns are ignored (NOTES.md).
- Seen: exit 1, `line 2: this row is a second header`. So is the report row
  `Ash,gloves,10,facility,item,count`, under `facility,item,count,level,kind,unit`.

### For the owner to decide
I saw each of these. They're documented or could be intended, but could hurt a user.
- **A district's average can be far too low to order by.** Ash reports 10 in each of three months,
  and Birch reports 100 in just the first. Their averages are 10.00 and 100.00, but their district's
  is 43.33, just as if Birch had reported two zeros. Only `missing` shows it. This is NOTES.md's first
  open question, and sits badly with SPEC.md's "never counted as a reported zero".
- **A report that's cut short is accepted** if the cut is in its last cell or between rows. A file
  that ends `Ash,gloves,12`, with no line ending, replaced Ash's whole report, masks included.
- **Two stray quotes in an ignored column swallow the rows between them,** as when `"` is typed as a
  ditto mark in two notes. It's valid CSV, so the second row's facility was just counted as missing.
- **An invisible character makes a second item.** `gloves` with U+FEFF before it got lines of its
  own, which look just like those of `gloves`.
- **Three of README.md's limits on backups change totals with no warning.** An older catalog undid a
  change whose file was still `.pending` (I renamed it by hand), and the next change deleted that
  file. A backup from a state that was given up overwrote a later resubmission. A backup from before
  `unseal` revived the month, without its later resubmission.
- **A backup that's copied over the folder can exceed the allowance** until the next change. The
  summaries took 104 bytes, while `status` said 56 of 80.
