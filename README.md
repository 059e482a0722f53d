# presum

`presum` keeps a health ministry's monthly counts of supplies used, and answers questions about them
by region, district, facility and item. Each total comes with the number of facilities that haven't
reported, so a missing report is never mistaken for a zero.

Each month is sealed into one file, called its batch. To answer quickly, `presum` counts the questions
that people ask, and builds the summary files that save the most reading per byte, within a space
allowance. A resubmitted report becomes a small file of differences, which patches every answer until
the month is merged again.

## Using it

Every command is `presum STORE COMMAND`, where STORE is a folder. This example builds the program,
seals a month, asks for a total and adds a late report. Run it from the top of the project. The later
examples go on from it, and the comments show what the commands print.

```sh
stet build -o presum

cat > facilities.csv <<END
region,district,facility
North,Hill,Ash
North,Hill,Birch
North,Lake,Cedar
END
cat > hill.csv <<END
facility,item,count
Ash,gloves,10
Ash,masks,4
Birch,gloves,0
END

./presum db init --allowance 10M
# made an empty store
./presum db seal 2026-01 --facilities facilities.csv hill.csv
# sealed 2026-01: 2 of 3 facilities reported
./presum db total 2026-01 --by district --item gloves
# month,region,district,item,used,reported,missing
# 2026-01,North,Hill,gloves,10,2,0
# 2026-01,North,Lake,gloves,,0,1

./presum db summarize
# 1 summary in 75 of 10485760 bytes
printf 'facility,item,count\nCedar,gloves,5\n' > lake.csv
./presum db resubmit 2026-01 lake.csv
# 2026-01: 1 report received, 1 changed
./presum db total 2026-01 --by item --explain
# presum: read 2026-01.1.district-item.summary (75 bytes), 2026-01.2.patch (56 bytes)
# month,item,used,reported,missing
# 2026-01,gloves,15,3,0
# 2026-01,masks,4,1,2

./presum db merge 2026-01
# 2026-01: merged 1 file of differences
```

`reported` and `missing` count facilities. Where nobody has reported, `used` is blank, and not 0.

| Command | What it does |
|-|-|
| `init --allowance SIZE` | Makes a store. SIZE is the space for all its summaries, such as `4096` or `20M` (K is 1,024) |
| `seal MONTH --facilities FILE REPORTS...` | Stores a month's reports, with the list of who should have reported |
| `resubmit MONTH REPORTS...` | Replaces the reports of the facilities named, or adds late ones |
| `merge MONTH` | Folds the month's differences into a new batch and new summaries |
| `relist MONTH --facilities FILE` | Gives the month a corrected list, and merges it |
| `unseal MONTH [--discard-reports]` | Removes the month. Without the option, it's refused if any facility has a count |
| `total MONTH [LAST-MONTH]` | Prints each month's totals as CSV. `--by` takes `region`, `district`, `facility` or `item`, and can be repeated. `--region`, `--district`, `--facility` and `--item` each pick one. `--average` gives the average monthly use over the range instead |
| `summarize [--allowance SIZE]` | Chooses and builds the summaries again, as `seal`, `merge`, `relist` and `unseal` also do |
| `status` | Lists the files, their sizes and the questions asked |

A command exits with 1 if its input is refused, 2 for a wrong command line, and 3 if the store or the
disk is at fault. If its output can't be written, it exits with 101, and any change has been made.
[NOTES.md](NOTES.md) has the finer rules.

A command that was cut off can be run again, with one exception. If `init` had already saved the
store, running it again exits with 3 and asks for an empty folder. That store works, so just use it.

Commands take their turns in the order in which they began waiting, so a question sees every change
that was waiting before it. Questions run side by side, and work in a read-only store. Turns rest on
locks on the store's folder, which have only been tried on Linux, between commands on one machine.

For a month of 20,000 facilities and 200 items (100 MB of CSV), sealing took 1.6 s and 700 MB of
memory. A total by region took 0.3 s from the 19 MB batch, and under 0.01 s from its summary. Moving
and renaming all its facilities took 2.4 s and 600 MB, about as much as a merge.

## What a report can hold

A report is a CSV file with the columns `facility`, `item` and `count`. It may also have a `month`,
`region` or `district` column. Each cell there has to be blank, or else, apart from spaces around it,
exactly the command's month or the facility's place on that month's list. Otherwise the whole command
is refused. A month has to be written like `2026-01`, so `Jan-26`, which a spreadsheet may make of it,
is refused. Other columns are ignored, and so is a `month` column in a list of facilities.

The checks on a file have these limits:
- A report that's cut short can be accepted, if the cut is between rows or in a row's last cell.
- A report with two stray quotes can be accepted, without the rows that lie between them.
- An unquoted `1,200` can spill into an ignored column, and count as 1.
- A row for `Total` is an item like any other, so it adds to the facility's total.
- An invisible character in an item's name makes a second item, which looks just like the first.
- A row that holds all the required headings is refused as a second header, even if they're in
  ignored columns.

## A quarter's average

With `--average`, `total` gives one line for the whole range, in place of one for each month.

```sh
printf 'facility,item,count\nAsh,gloves,12\nBirch,gloves,3\n' > february.csv
printf 'facility,item,count\nAsh,gloves,9\nBirch,gloves,1\nCedar,gloves,6\n' > march.csv
./presum db seal 2026-02 --facilities facilities.csv february.csv
# sealed 2026-02: 2 of 3 facilities reported
./presum db seal 2026-03 --facilities facilities.csv march.csv
# sealed 2026-03: 3 of 3 facilities reported

./presum db total 2026-01 2026-03 --average --by district --item gloves
# from,to,region,district,item,average,reported,missing
# 2026-01,2026-03,North,Hill,gloves,11.67,6,0
# 2026-01,2026-03,North,Lake,gloves,5.50,2,1
```

Here `reported` and `missing` count monthly reports, in the months when the place was on the list.
Each missing report counts as the mean of the line's reports that came in. With `used` summed over the
range, and `months` counting those in which the place was on the list:

    average = used × (reported + missing) ÷ reported ÷ months

It's rounded once, to two decimal places, with a half rounded up, and is blank if `reported` is 0.
The limits are:
- With reports missing it's an estimate, so check `missing` before you order.
- Each line is estimated from its own reports, so districts needn't add up to their region, nor items
  to the line for all items.
- A facility that doesn't use an item should report 0 for it. Otherwise it's taken to use as much as
  the others, and the average will be too high.
- Without `--by item` or `--item`, a report with any count has come in, as it has for totals. The
  items that it leaves out aren't estimated.

Averaging twelve of the 100 MB months by facility and item took about 20 s and 1 GB.

## Correcting a month

`relist` takes the month's whole corrected list, and matches its facilities by name. A facility that's
moved keeps its latest report, and so does one that's renamed, if the column `formerly` gives its old
name. One that's added is missing until its report comes by `resubmit`. A facility with any count, even
0, can't be left out until its report is withdrawn, by resubmitting it with only blank counts.

```sh
cat > corrected.csv <<END
region,district,facility,formerly
North,Hill,Ash,
North,Lake,Beech,Birch
North,Lake,Cedar,
South,Bay,Date,
END

./presum db relist 2026-01 --facilities corrected.csv
# 2026-01: 1 added, 0 removed, 1 moved, 1 renamed
./presum db unseal 2026-01
# presum: 2026-01 has reports from 3 of 4 facilities
./presum db unseal 2026-01 --discard-reports
# removed 2026-01
```

`--discard-reports` works even if the month's files are damaged or lost. A removed month can be sealed
afresh, with any list and reports.

## Backups

A store's reports are in the files that end in `.batch` and `.patch`. The file `catalog` says which of
them count. A new file of reports also has `.pending` after its name until its catalog has been saved.

**To back up,** let all commands finish, and copy the whole folder to a new one.

```sh
cp -R db backup
```

**To restore,** let all commands finish, move the store aside, and put a copy of the backup in its
place. Then make again any changes that came after the backup.

```sh
mv db db.old
cp -R backup db
```

**To mend a store,** go by what its commands say.
- If a batch or a file of differences is damaged or missing, copy that file back from a backup, as in
  `cp backup/2026-02.1.batch db`. A sound copy is used even if its name ends in `.pending`, and the
  next change puts it in the damaged one's place.
- If a summary is damaged or missing, run `summarize`.
- If the file `questions` is damaged, remove it. Questions are then counted afresh.
- If the catalog is damaged or lost, copy it back from the latest backup.
- If the catalog is older than some reports, every command exits with 3, changes nothing and names
  their files. That happens when an older catalog or backup is copied over the store. Put the right
  catalog back, or move those files out of the folder to accept the older state. If the month has been
  merged, relisted or removed since, that state also needs its own files from the backup.

### Limits of backups and stored files

- A backup that's made during a change can lack a file that it needs, with no warning.
- A lost batch goes unnoticed while summaries answer the questions. A total by both facility and item
  always reads the batch, so use it to check.
- A folder that has lost its catalog is said not to be a store, though its reports are still there.
- New files of reports don't take the old ones' permissions.
- A store from an earlier version opens as it is. Once this version has changed it, the earlier one
  may call its catalog damaged.

### Limits of copying older files over a store

These apply when a backup's files are mixed with later ones, which the steps to restore don't do.
- An older catalog isn't noticed if the later files of reports are gone or empty.
- Nor is it noticed if the later file still ends in `.pending`, because its change was cut off or
  failed just after saving. That change is in the totals, but an older catalog undoes it with no
  warning, until it's run again or another change succeeds.
- A whole backup from before `unseal` may bring the removed month back, with no warning, unless it has
  been resealed since. Run `unseal` again to remove it. That backup's catalog alone calls the month's
  files missing. The files alone don't revive it or block the store, and the next change removes them.
- A copy of a removed month's file is taken for later reports if it's damaged in a way that `unseal`
  didn't see, and still reads as reports. Move it out.
- Once you've accepted an older state, changes use the same file names again. A backup from the state
  that you gave up can overwrite those files, and its catalog alone calls them damaged. That catalog
  ignores and removes a new file if an earlier version had merged one of that name, or if it has a
  removed file's name and can't be read as reports.
- The backup's summaries can take the folder over its allowance until the next change.

Earlier versions had no `.pending`. So if one was cut off before saving its catalog, the file that it
left is taken for later reports. Move that file out, and run the command again.

### Limits of replacing a store while a change runs

The change either goes wholly into the folder that it began in, or exits with 3 and says that the
store was replaced. Run it again then.
- A folder that's moved into the store's place, or that a link is pointed at, isn't touched. The old
  folder has all of the change or none of it.
- A change whose turn comes after a copy over the folder is made to what was copied. One that's under
  way notices the copy by its catalog, or by reports that the store doesn't know. It looks just before
  it writes or removes reports, just before it saves its catalog, and at its end.
- A copy takes no lock, so what lands between a look and the next step can be overwritten or removed.
  A copy that's still going on can also make a file seem damaged, or undo a change that has succeeded.
  So keep the copy's source. If the two overlapped, copy it again, and then run the change again.

## What is proved, and what is only tested

`stet prove` checks the proofs, and `stet test --scripts` runs the tests.

### What is proved

src/guarantees.stet defines a right answer, and the claims in src/engine.stet say what each command
does.
- A month holds the latest report of each facility on its list, once, or else has that facility as
  missing. That's true after `seal`, and stays true after `resubmit`, `merge`, `relist` and
  `summarize`. None of these, nor `unseal`, changes another month's reports.
- After `relist`, a month holds what sealing it with the corrected list and the latest reports would
  have given. The nation's `used` and `reported` stay the same, for each item and for all together.
- After `unseal`, the month is no longer sealed. Without `--discard-reports`, it only removes a month
  in which no facility has a count. If the month is sealed again, it holds just the new reports.
- Each total of a sealed month equals the sum of its latest reports, whether it comes from the batch
  or from a summary. `reported` and `missing` are exact, and `used` is blank just when nobody reported.
- Each month that's asked about is answered once, in order, with one total for each listed place and
  each item that the question asks about, and no others.
- An average is what the formula above gives for the latest reports, whichever summaries supplied
  them, rounded to the nearest hundredth with a half going up.
- Apart from that rounding, a missing report counts in an average for no less than the lowest of the
  line's reports that came in, and no more than the highest. With nothing missing, an average is the
  mean of the monthly totals.
- An average's `reported` and `missing` are exact, and it's blank just when nobody there reported in
  any month. There's one for each place and item that's asked about and is in any of the months, and
  no others.
- The summaries that the catalog lists fit within the allowance. That the files on the disk do is
  only tested.
- A question is only answered from a file that retains the breakdowns it needs. Picking the smallest
  such summary of the month is proved too, and it's passed over only if it can't be read. That a
  question isn't taken to need more breakdowns than it names is only tested.
- When summaries are chosen, each month is weighed by its own questions, and the newest by those of
  all months. That the ones which save the most are then chosen and built is only tested.

### Where the proofs stop

- They begin once the CSV files and the command line have been read, and a range has been turned
  into its months. They end before the answer's lines are passed on and printed.
- They don't cover the disk. They assume that a file gives back what was written to it
  (src/contents.stet), that no file of reports is removed or overwritten while the catalog lists it,
  and that each command starts from the catalog that the last one saved. That the program keeps to
  this, as when it clears away old files or `init` meets an existing store, is only tested.
- They assume that nothing else replaces the folder or its files while a command runs. That a change
  notices this is only tested, though the compiler checks that it saves, renames and removes no file by
  a path, which could lead to another folder. Only the count of questions is saved by a path.
- They allow any command to fail, and don't say that sealing a month again with other reports is
  refused. Which commands succeed is only tested.

### What is checked as it runs

Every file's checksum is checked as it's read, and so are the catalog's own rules. A summary is checked
against its recorded size and checksum before it's written.

### What is only tested

Most of these tests are in src/scenarios, by subject. Generated runs of commands are compared with a
plain model, over four months with different facilities, and a large month is compared with awk's sums.
- CSV files and the command line are read correctly, valid commands succeed, and others are refused,
  such as one with a row for another month, region or district.
- Lines are printed correctly and in order, and a stored file reads back as it was written.
- An average is printed with two decimal places. It reads the same files, gives the same warnings and
  is refused just as the question for totals is.
- `relist` reads `formerly`, prints the right four numbers, and names the right facilities when it's
  refused. These and `unseal`'s outcomes are in the plain model, as are totals and averages.
- A removed month's files are cleared away, and don't block the store if they come back.
- The counts of questions are saved, and are the ones used when summaries are chosen.
- The summaries chosen are those that a slow greedy search picks, with ties going to the newer month.
- A file that's damaged, emptied or lost gives no wrong total, and each summary whose batch is sound is
  built again.
- A sound copy is used and kept under either name, and a month that lacks one keeps its other files.
- An older catalog is noticed, over generated histories of changes and restored backups, and a store
  from an earlier version still opens.
- A folder that's moved, linked or copied into the store's place during a change keeps its reports,
  within the limits above.
- Other people's files in the folder are left alone.
- A kill, a power cut or a failing disk leaves a change whole or unmade, with the summaries on the disk
  within the allowance. A command that fails says whether its change was saved.
- Commands that run at once act as if they took turns, and those that wait go in the order in which
  they came, even if some are killed.
