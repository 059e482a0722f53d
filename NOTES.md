# Notes

## Rules that must always hold
1. Every total and every average follows the latest reports, whichever summaries supplied it, and
   never counts a missing report as a reported zero. A total is their sum, and with nothing missing an
   average is the mean of the monthly totals.
2. Summaries never take more space than their allowance.
3. A summary is used only if it retains every breakdown that the question needs, and the smallest
   such summary is the one that's used.
4. A report that was accepted is never lost, half applied or applied twice, even if the power fails
   or two commands run at once, and is never replaced by one that was waiting before it. Only
   `unseal --discard-reports` discards a month's reports, and they never count once it's resealed.
5. A change to one month never changes another's totals, and a row that names another month, region
   or district never changes any.
6. After `relist`, every total is what it would be had the month been sealed with the corrected list
   and the latest reports. The nation's `used` and `reported` stay the same, for every item.
7. A damaged file never gives a wrong total. A sound copy of a file of reports is used and kept, under
   its final name or its pending one. While a file that a month needs has no sound copy, no change but
   the month's `unseal` clears away its files of reports.
8. Within the limits that README.md gives, an older catalog never gives a total that leaves out later
   reports in the folder, and never costs those reports. Within the same limits, a change never harms
   the reports of a folder that replaces the store while it runs.

## Other rules
These are the rules that neither SPEC.md nor README.md gives.

### Reports and lists
- The latest report is the one whose command began waiting last. Files carry no dates.
- A resubmission replaces the whole report of each facility that it names, and nothing of the
  district's other facilities.
- A count is a whole number from 0 to 2^63 - 1, or blank if it isn't known. Totals are exact, however
  large.
- For an item that its report leaves out or leaves blank, a facility counts as missing.
- One mistake in any file refuses the whole command. So does a facility that isn't on the month's
  current list, is in two of the command's files, or has two rows for an item.
- Files are UTF-8. Their columns can be in any order, and ignored ones can share a name. A file is
  refused if it has two of a column that's read, which includes a report's `month`, `region` and
  `district` and a corrected list's `formerly`.
- Spaces of any kind around a heading or a cell are ignored, and so are a heading's capitals and the
  byte-order marks before it.
- Names are otherwise compared exactly, so `ORS` and `ors` are two items. A name can't hold control
  characters or marks that change the direction of text.
- A facility's name is unique in the country. Two regions can each have a district of the same name,
  and `--district` then gives a line for each.

### Questions
- An option that takes a value is refused if it's given twice, in any command, apart from `--by`.
- Picking one place or item needs that breakdown, and adds its column to the answer. A place has to
  match every name that's picked, apart from spaces around it.
- `--by item` lists the items that anyone reported that month. If nobody reported any, each place has
  one line with a blank item. `--item` with an item that nobody reported shows everyone as missing.
- With `--average`, `--by item` gives every place a line for each item that anyone reported in the
  range, even while the place wasn't on the list. In a month when nobody reported that item, the
  place's facilities count as missing. The line with a blank item is only for a range in which nobody
  reported any.
- A question is refused if one of its months isn't sealed, or if its place is in none of them.
- A name that a spreadsheet would run as a formula is printed with a `'` before it.

### Months
- Any month from 0000-01 to 9999-12 can be sealed. So a slip such as 2062-01 is the newest month until
  `unseal` removes it.
- Sealing a month again is refused, unless it already holds just those reports and no differences.
- An old name in `formerly` has to be in just one row's `formerly` and in no row's `facility`, so two
  facilities can't swap names in one command. Exactly one of the old and new names has to be on the
  month's list. If it's the new one, the renaming is already done. `seal` ignores that column.
- `relist` counts a facility that's renamed and moved in both, and not as added or removed. It merges
  the month even if the list is the same.
- `unseal` succeeds on a month that's already removed, and is refused on one that was never sealed.
  Without `--discard-reports`, it fails if it can't read the month.

### Summaries
- Files of differences don't count against the allowance.
- Old questions count as much as new ones, and refused ones don't count. A question about a range
  counts once for each of its months, so the newest month's plan counts it that many times.
- Questions about a removed month still count for the newest month, and are its own again if it's
  resealed. `status` doesn't list them in between.
- The newest month is the latest in time, whenever it was sealed.
- A summary stays in the plan once it's picked, even if later picks take over all of its questions.
- A summary that's damaged, missing or unreadable is passed over, with a warning, for the batch and
  not for the next smallest summary. Any change builds it again if that month's batch is sound.

### The store's files
- A file that's named exactly as the store names its own is taken for the store's. An unlisted
  `2026-01.3.batch` counts as later reports, unless it's empty or an exact copy of a file that was
  merged. A change removes those, and unlisted summaries and pending files, within rule 7.
- A resealed month's file names go on from the last number that it had. A file with a removed file's
  name counts as later reports if it reads as reports, but is neither what was written nor what
  `unseal` found. It may be from after a backup revived the month.
- An older catalog is reported in place of any other fault, apart from a wrong command line. One
  that has only missed changes to the summaries or the allowance is accepted.
- A damaged batch or file of differences fails whatever has to read it.
- A question that can't be counted, as in a read-only store, is answered with a warning. If the file
  `questions` is damaged, `seal`, `merge`, `relist`, `unseal`, `summarize` and `status` fail.
- If a change is saved, but a file can't then be renamed or removed or a summary built, the command
  says that it was saved without its summaries, and exits with 3. If the disk fails just as it's being
  saved, the command says that it's in doubt. If the store was replaced, the change may be in the old
  folder. Any other exit with 1, 2 or 3 leaves the reports and the allowance as they were.

### Commands that run at once
- A command begins waiting once it has read the files that it names, and `seal` once it has checked
  them too. One that's killed holds nobody up, but one that's suspended keeps its place. After 10 s a
  command says that it's still waiting.
- An earlier version's commands take turns with these, but in no order. Its empty folder `.gate` is
  ignored.
- A command keeps to the folder that STORE led to when it began, even while it reads its files or
  waits. If it fails once another has taken that place, it says that the store was replaced. A question
  that's answered from the old folder is counted in the new one.
