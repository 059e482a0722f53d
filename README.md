# presum

A store for a health ministry's monthly counts of supplies used. Each month is sealed into one
batch file. `presum` counts the questions that people ask, and greedily builds the summary files that
save the most reading per byte, within a space allowance. A resubmitted report becomes a small file
of differences, which patches every answer until the month is merged again.

## Using it

`stet build -o presum` builds it. Every command is `presum STORE COMMAND`, where STORE is a folder.

```sh
cat > facilities.csv <<END
region,district,facility
North,Hill,Ash
North,Hill,Birch
North,Lake,Cedar
END
cat > hill.csv <<END
facility,item,count
Ash,gloves,10
Ash,masks,4
Birch,gloves,0
END

./presum db init --allowance 10M
./presum db seal 2026-01 --facilities facilities.csv hill.csv
./presum db total 2026-01 --by district --item gloves
# month,region,district,item,used,reported,missing
# 2026-01,North,Hill,gloves,10,2,0
# 2026-01,North,Lake,gloves,,0,1

./presum db summarize
printf 'facility,item,count\nCedar,gloves,5\n' > lake.csv
./presum db resubmit 2026-01 lake.csv
./presum db total 2026-01 --by item --explain
# presum: read 2026-01.1.district-item.summary (75 bytes), 2026-01.2.patch (56 bytes)
# month,item,used,reported,missing
# 2026-01,gloves,15,3,0
# 2026-01,masks,4,1,2

./presum db merge 2026-01
./presum db status
```

`reported` and `missing` count facilities. Where nobody has reported, `used` is blank, and not 0.

| Command | What it does |
|-|-|
| `init --allowance SIZE` | Makes a store. SIZE is the space for all its summaries, such as `4096` or `20M` (K is 1,024) |
| `seal MONTH --facilities FILE REPORTS...` | Stores a month's reports, with the list of who should have reported |
| `resubmit MONTH REPORTS...` | Replaces the reports of the facilities named, or adds late ones |
| `merge MONTH` | Folds the month's differences into a new batch and new summaries |
| `total MONTH [LAST-MONTH]` | Prints each month's totals as CSV. `--by` takes `region`, `district`, `facility` or `item`, and can be repeated. `--region`, `--district`, `--facility` and `--item` each pick one |
| `summarize [--allowance SIZE]` | Chooses and builds the summaries again, as `seal` and `merge` also do |
| `status` | Lists the files, their sizes and the questions asked |

It exits with 1 if the input is refused, 2 for a wrong command line, and 3 if the store or the disk
is at fault. A command that was cut off can be run again. [NOTES.md](NOTES.md) has the finer rules.

For a month of 20,000 facilities and 200 items (100 MB of CSV), sealing took 1.6 s and 700 MB of
memory. A total by region took 0.3 s from the 19 MB batch, and under 0.01 s from its summary.

## How sure it is

**Proved,** for the values that the program holds in memory (start at src/guarantees.stet):
- Each total that's given equals the sum of the latest reports, whether it comes from the batch or
  from any summary that retains the question's breakdowns. Resubmitting and merging keep that true.
- Each total has the exact numbers of facilities that did and didn't give a count, and is blank just
  when none did. That takes the batch to have each listed facility once, which is only tested.
- The sizes that the catalog records for its summaries never add up to more than the allowance.
- A question is only answered from a shape that retains its breakdowns, and the summary that's
  picked is the smallest such one that the catalog lists for that month.

**Checked at run time:** every file's checksum as it's read, and that a summary has its recorded
size before it's written.

**Only tested:**
- Reading CSV, printing, the file format, and that commands read and write the right files. Also
  which breakdowns a question needs, and which lines its answer has. Generated runs of commands are
  compared with a plain model, and a large month with awk's sums.
- That the plan is the greedy one, against a slow search.
- That a kill, a power cut or a failing disk leaves a change whole or unmade, with the files on the
  disk within the allowance, and that commands which run at once act as if they took turns.
