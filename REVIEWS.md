# Reviews

Of the bugs below, two are still open: the first review's 3 (a sound row is refused as a second
header) and the second's 4 (a cut-off `init` can't be run again). The others have been fixed, and so
have two of the points for the owner: low averages, and a cut-off `merge` that deleted sound files.

## 2027-01-08, at 9800b89

### What I tried
All of it was with the built program.
- 300 random histories of 120 commands against a separate model, with counts up to 2^63 - 1, moves,
  renamings, withdrawals and several allowances. All 18,357 answers, both totals and averages,
  matched in value and order, and the summaries kept to the allowance.
- Odd CSV: line endings, byte-order marks, quotes, invisible characters, formulas, the same file
  twice, and the program's output piped back in. Odd options and sizes.
- Each kind of stored file cut short, links, a store inside a store, restored backups, kills during
  `resubmit` and `merge`, and a folder replaced during a change.
- A month of 4 million rows, 360 months, 2,000 resubmissions and 500,000 items. No command took much
  over 3 s.

I didn't try a power cut, a full disk or a second user.

### Bugs, worst first
**1. If the store's folder is replaced during a change, the change destroys reports in the new
folder, and succeeds.**

```sh
awk 'BEGIN { print "region,district,facility"; for (f = 0; f < 20000; f++) print "R,D,F" f }' > list.csv
awk 'BEGIN { print "facility,item,count"; for (n = 0; n < 4e6; n++) print "F" n % 20000 ",I" int(n / 20000) ",1" }' > big.csv
printf 'facility,item,count\nF1,gloves,7\n' > small.csv
./presum db init --allowance 1M
./presum db seal 2026-01 --facilities list.csv small.csv
cp -R db new
./presum new seal 2026-02 --facilities list.csv small.csv
./presum db resubmit 2026-01 big.csv &  # This takes about 2 s.
sleep 0.5; mv db old; mv new db; wait
./presum db total 2026-02
```

- Right: `2026-02,7,1,19999`. The resubmission may fail, or go wholly into either folder, but
  February's accepted report must survive (NOTES.md, rules 5 and 7). README.md's limits on restoring
  a backup don't include this, or say to stop other commands first.
- Seen, in 3 runs of 3: `resubmit` exits with 0 and no warning. `total` says `2026-02 hasn't been
  sealed`, and `2026-02.1.batch` is in neither folder.
- February is also lost if STORE is a link that's pointed at the other folder, or if that folder's
  files are copied over the store. If the new folder is a backup from before a merge, `resubmit`
  exits with 0, and `total 2026-01` then calls the batch damaged or missing.

**2. A no-break space after the heading `month` or `district` turns off its check, so another
month's report replaces this month's.** With README.md's first `seal`:

```sh
printf 'month\302\240,facility,item,count\n2025-12,Ash,gloves,99\n' > december.csv
./presum db resubmit 2026-01 december.csv
./presum db total 2026-01
```

- Right: it's refused, and January stays at 14 (rule 8). That's what happens with an ordinary space
  after the heading, which looks the same. A no-break space around a cell's value counts as a space.
- Seen: `1 report received, 1 changed`, and then `2026-01,99,2,1`, with no warning.
- The same happens with U+3000 after `month`, and with a wrong district under `district` and a
  no-break space. `seal` accepts such a file too, and one that has two byte-order marks before `month`.

**3. A sound row is refused as a second header, for the words in its ignored columns.** This is
minor, since nothing is lost.

```
region,district,facility,level,reports_to,supplied_by
North,Hill,Ash,Facility,District,Region
```

- Right: `seal` accepts this list, since other columns are ignored (NOTES.md).
- Seen: exit 1, `line 2: this row is a second header`. So is the report row
  `Ash,gloves,10,facility,item,count`, under `facility,item,count,level,kind,unit`.

### For the owner to decide
I saw each of these. They're documented or could be intended, but could hurt a user.
- **A district's average can be far too low to order by.** Ash reports 10 in each of three months,
  and Birch reports 100 in just the first. Their averages are 10.00 and 100.00, but their district's
  is 43.33, just as if Birch had reported two zeros. Only `missing` shows it. This is NOTES.md's first
  open question, and sits badly with SPEC.md's "never counted as a reported zero".
- **A report that's cut short is accepted** if the cut is in its last cell or between rows. A file
  that ends `Ash,gloves,12`, with no line ending, replaced Ash's whole report, masks included.
- **Two stray quotes in an ignored column swallow the rows between them,** as when `"` is typed as a
  ditto mark in two notes. It's valid CSV, so the second row's facility was just counted as missing.
- **An invisible character makes a second item.** `gloves` with U+FEFF before it got lines of its
  own, which look just like those of `gloves`.
- **Three of README.md's limits on backups change totals with no warning.** An older catalog undid a
  change whose file was still `.pending` (I renamed it by hand), and the next change deleted that
  file. A backup from a state that was given up overwrote a later resubmission. A backup from before
  `unseal` revived the month, without its later resubmission.
- **A backup that's copied over the folder can exceed the allowance** until the next change. The
  summaries took 104 bytes, while `status` said 56 of 80.

## 2027-01-08, at bd0173a

The code is the same as in the review above, so I looked where that one didn't.

### What I tried
All of it was with the built program.
- Several commands waiting for the store at once, and backups made during or after a cut-off change.
- 2,366 runs of nine commands, with strace failing their file calls one after another, as for a full,
  failing or read-only disk, or sending SIGINT, SIGTERM or SIGHUP. Each change was whole or unmade, no
  message misled about that, and running it again gave the right totals and files.
- 900 plans against a separate greedy model, with ranges, averages and a removed month. All matched,
  and each question read the smallest suitable file.
- Stores written by fc392e5 and 086befb, which I then averaged, relisted, removed and resealed.
- Each kind of stored file as a link, a backup of hard links, other people's hidden files, output that's
  full or closed, and refusals that name 20,000 facilities or 1,500 files.
- 20,000 files in one command (0.3 s), and an answer of 30 million lines (14 s and 2.8 GB).

I didn't try a real power cut, a network disk or a second user.

### Bugs, worst first
Each starts from README.md's first `seal`, where January is `2026-01,14,2,1`.

**1. While the store is busy, a correction can be overwritten by the report that it corrects.**

```sh
awk 'BEGIN { print "region,district,facility"; for (f = 0; f < 20000; f++) print "R,D,F" f }' > list.csv
awk 'BEGIN { print "facility,item,count"; for (n = 0; n < 4e6; n++) print "F" n % 20000 ",I" int(n / 20000) ",1" }' > big.csv
printf 'facility,item,count\nAsh,gloves,1000\n' > typo.csv
printf 'facility,item,count\nAsh,gloves,100\n' > fixed.csv
./presum db seal 2025-12 --facilities list.csv

./presum db resubmit 2025-12 big.csv &  # This takes about 2 s.
sleep 0.3; ./presum db resubmit 2026-01 typo.csv &
sleep 1; ./presum db resubmit 2026-01 fixed.csv; wait
./presum db total 2026-01
```

- Right: `2026-01,100,2,1`, since "the latest report is the one that was resubmitted last" (NOTES.md).
- Seen, in 12 runs of 20: `2026-01,1000,2,1`. Both resubmissions say `1 report received, 1 changed`,
  and exit with 0. With 3 s between the two, behind a slow average and a waiting `summarize`, it was 10
  runs of 12.
- The two commands overlap, and README.md only promises that such commands take turns. If the owner
  accepts any order, then this is a limit that NOTES.md's rule should state.

**2. While one change runs or waits, new questions get ahead of the next one.** After the first five
lines of bug 1:

```sh
./presum db resubmit 2025-12 big.csv &
sleep 0.3; ./presum db resubmit 2026-01 fixed.csv &
sleep 1; ./presum db total 2026-01; wait
```

- Right: `2026-01,100,2,1`. "A change waits for the questions that are being answered, and new ones
  wait for it" (NOTES.md). README.md says that "new questions don't keep a change waiting".
- Seen, in 14 runs of 20: `2026-01,14,2,1`, without the resubmission that was already waiting.
- The change also waits for that question. Behind a waiting `summarize`, with a slow average asked 2 s
  after it, a one-row resubmission took 6 to 9 s in 5 runs of 6, and 2 s in the other.
- A change that waited alone went first in 10 runs of 10.

**3. A sound backup from after a cut-off change doesn't mend that change's file, and the next change
deletes the restored copy.**

```sh
printf 'facility,item,count\nCedar,gloves,5\n' > lake.csv
# This kills it just after its catalog is saved.
strace -f -o /dev/null -e inject=renameat:signal=KILL:when=3 ./presum db resubmit 2026-01 lake.csv
cp -R db backup
./presum db resubmit 2026-01 lake.csv
truncate -s 20 db/2026-01.2.patch
cp -R backup/. db
./presum db total 2026-01
```

- Right: `2026-01,19,3,0`, which the backup itself answers. NOTES.md says to restore a damaged file
  from a backup, and this one is whole and has every report. README.md's limits don't include this.
- Seen: exit 3, `2026-01.2.patch is damaged or missing`. `summarize` then exits with 0, keeps the
  damaged file, and deletes the sound `2026-01.2.patch.pending`. Removing the damaged file before
  restoring does work.

**4. An `init` that's cut off after saving its catalog can't be run again.** This is minor, since the
store works.

```sh
strace -o /dev/null -e inject=write:signal=KILL ./presum new init --allowance 1M
./presum new init --allowance 1M
```

- Right: it succeeds, since "a command that was cut off can be run again" (README.md).
- Seen: exit 3, `a store needs an empty folder`. The same follows if its last sync fails
  (`inject=fsync:error=EIO:when=3`). That first run doesn't say that it's in doubt, so both runs fail
  and neither says that there's now a store.

### For the owner to decide
I saw each of these. They're documented or could be intended, but could hurt a user.
- **A backup that's made during a change can be unusable, with no warning.** I ran a small `resubmit`
  during `cp -R` of a store with six large months. In 30 runs of 30, `cp` succeeded, but the copy lacked
  a file that its catalog listed, so that month gave no totals. README.md doesn't say to stop changes
  while backing up.
- **Running a cut-off `merge` again can delete the month's only sound files.** I killed one after its
  catalog was saved, and cut its new batch short. The next `merge` exited with 0, and deleted the old
  batch and differences. NOTES.md keeps those if the batch is missing, but not if it's damaged.
- **A lost batch can go unnoticed until its backups are gone.** With the batch deleted, `status` still
  listed it, and `merge`, `summarize` and a total from its summary all succeeded with no warning.
- **A lost catalog is reported as `that folder isn't a store. Make one with init`,** and `init` then
  asks for an empty folder. Neither says that the reports are still there.
- **`Ash,gloves,1,200` counts as 1 glove** under the header `facility,item,count,note`, or even
  `facility,item,count,`. And a spreadsheet's row `Ash,Total,14` is an item, so Ash's 14 became 28.
- **New files don't follow the old ones' permissions.** `merge` replaced a batch of mode 640 with one of
  644. Under `umask 077`, `resubmit` left differences of mode 600, which every total of that month needs.
