# Notes

## Open questions about the spec
None.

## Rules that must always hold
1. Every total equals the sum of the latest reports, whichever summary supplied it.
2. A missing report is never counted as a reported zero.
3. Summaries never take more space than their allowance.
4. A summary is used only if it retains every breakdown that the question needs, and the smallest
   such summary is the one that's used.
5. A report that was accepted is never lost, half applied or applied twice, even if the power fails
   or two commands run at once, and is never replaced by one that was waiting before it. Only
   `unseal --discard-reports` discards a month's reports.
6. A damaged file never gives a wrong total.
7. An older catalog never gives a total that leaves out later reports in the folder, and never costs
   those reports, within the limits that README.md gives.
8. A row that names another month, region or district never changes a total.
9. After `relist`, every total is what it would be had the month been sealed with the corrected list
   and the latest reports.
10. `relist` never loses or doubles a report: the nation's `used` and `reported` stay the same, for
    every item.
11. Neither `relist` nor `unseal` changes another month's totals, and a removed month's reports never
    count in it once it's resealed.
12. An average follows the latest reports, and is the same whichever summaries supplied it. It never
    counts a missing report as a zero, and with nothing missing it's the mean of the monthly totals.
13. A change never harms the reports of a folder that replaces the store while it runs, within the
    limits that README.md gives.
14. A sound copy of a file of reports is used and kept, under its own name or its pending one. No
    change but a month's `unseal` clears away its files of reports while one that it needs has none.

## Other rules
- The latest report is the one whose command began waiting last. Files carry no dates.
- An item that a report leaves out isn't a zero: for that item the facility counts as missing. In a
  total over all items, a facility has reported if it gave any count at all.
- A resubmission replaces the whole report of each facility that it names, and nothing of the
  district's other facilities.
- A blank count is one that isn't known. A resubmission with only blank counts withdraws a report.
- A count is a whole number from 0 to 2^63 - 1. Totals are exact, however large.
- One mistake in any file refuses the whole command. So does a facility that's in two of its files,
  or has two rows for an item.
- Files are UTF-8. Their columns can be in any order, and other columns are ignored, even if they
  share a name. A file is refused if it has two of a column that's read, which includes a report's
  `month`, `region` and `district` and a corrected list's `formerly`, or if it has a second header,
  as joined files do.
- Spaces of any kind around a heading or a cell are ignored, and so are byte-order marks before a
  heading. So `month` with a no-break space after it is still that column.
- Names are compared exactly, apart from spaces around them, so `ORS` and `ors` are two items. A name
  can't hold control characters or marks that change the direction of text.
- A facility's name is unique in the country. Two regions can each have a district of the same name,
  and `--district` then gives a line for each.
- An option that takes a value is refused if it's given twice, apart from `--by`.
- Picking one place or item needs that breakdown, and adds its column to the answer. A place has to
  match every name that's picked.
- `--by item` lists the items that anyone reported that month. If nobody reported any, each place has
  one line with a blank item. `--item` with an item that nobody reported shows everyone as missing.
- With `--average`, `--by item` gives every place a line for each item that anyone reported in the
  range, even while the place wasn't on the list. In a month when nobody reported that item, the
  place's facilities count as missing. The line with a blank item is only for a range in which nobody
  reported any.
- A question is refused if one of its months isn't sealed, or if its place is in none of them.
- A name that a spreadsheet would run as a formula is printed with a `'` before it.
- Sealing a month again is refused, unless it already holds just those reports and no differences.
- Each month keeps the list that it was sealed with until `relist` corrects it, and a report from a
  facility that isn't on its current list is refused.
- `relist` matches facilities by name. One that's moved or renamed keeps its latest report, and one
  that's added is missing. Leaving out one whose latest report has any count, even 0, is refused.
- An old name in `formerly` has to be in just one row's `formerly` and in no row's `facility`, so two
  facilities can't swap names in one command. Exactly one of the old and new names has to be on the
  month's list. If it's the new one, the renaming is already done. `seal` ignores that column.
- A facility that's renamed and moved counts in both, and not as added or removed. `relist` does all
  that `merge` does, even if the list is the same.
- Any month from 0000-01 to 9999-12 can be sealed. So a slip such as 2062-01 is the newest month until
  `unseal` removes it.
- `unseal` is refused if any facility has a count, and fails if it can't read the month to find out.
  With `--discard-reports` it does neither. It succeeds on a month that's already removed, and is
  refused on one that was never sealed.
- Questions about a removed month still count for the newest month, and are its own again if it's
  resealed. `status` doesn't list them in between.
- The allowance is for the summary files of all months together. Files of differences don't count
  against it.
- A month's summaries are chosen for the questions asked about it, and the newest month's for those
  asked about any month. Old questions count as much as new ones, and refused ones don't count.
- A question about a range counts once for each of its months, so the newest month's plan counts it
  that many times.
- The newest month is the latest in time, whenever it was sealed. If two summaries save as much per
  byte, the newer month's is built first.
- A summary stays in the plan once it's picked, even if later picks take over all of its questions.
- A summary that's damaged, missing or unreadable is passed over, with a warning, for the batch and
  not for the next smallest summary. The next change builds it again if that month's batch is sound.
  A damaged batch or file of differences fails whatever has to read it, and must be restored from a
  backup.
- Commands take their turns in the order in which they began waiting. A change waits for every command
  before it, and a question just for the changes. A command begins waiting once it has read the files
  that it names, and `seal` once it has checked them too. One that's killed holds nobody up, but one
  that's suspended keeps its place. After 10 s a command says that it's still waiting.
- An earlier version's commands take turns with these, but in no order. Its empty folder `.gate` is
  ignored.
- Other people's files in the store's folder are left alone. But a file that's named exactly as the
  store names its own is taken for the store's. An unlisted `2026-01.3.batch` counts as later
  reports, unless it's empty or an exact copy of a file that was merged. A change removes those, and
  unlisted summaries and pending files, within rule 14.
- A removed month's files neither revive it nor block the store, and a change removes them. A
  resealed month's file names go on from the last number that it had.
- By rule 7, a file with a removed file's name counts as later reports if it reads as reports, but is
  neither what was written nor what `unseal` found. It may be from after a backup revived the month.
- An older catalog is reported in place of any other fault, apart from a wrong command line. One
  that has only missed changes to the summaries or the allowance is accepted.
- A question that can't be counted, as in a read-only store, is answered with a warning. If the file
  `questions` is damaged, `seal`, `merge`, `relist`, `unseal`, `summarize` and `status` fail until
  it's removed.
- If a change is saved but its summaries can't be built, the command says so and exits with 3. If the
  disk fails just as it's being saved, the command says that it's in doubt. If the store was
  replaced, the change may be in the old folder. Any other exit with 1, 2 or 3 leaves the reports and
  the allowance as they were.
- A command keeps to the folder that STORE led to when it began, even while it reads its files or
  waits. If it fails once another has taken that place, it says that the store was replaced. A question
  that's answered from the old folder is counted in the new one.
