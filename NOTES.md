# Notes

## Open questions about the spec
- **Is an item that a report leaves out a zero?** We say no. For that item the facility counts as
  missing. In a total over all items, a facility has reported if it gave any count at all.
- **How much does a resubmission replace?** We say the whole report of each facility that it names,
  and nothing of the district's other facilities.
- **Can a sealed month's list of facilities be corrected?** We say no. Each month keeps the list that
  it was sealed with, and a report from a facility that isn't on it is refused.
- **Do files of differences count against the allowance?** We say no, since they hold reports, which
  can't be dropped to make room. The allowance is for the summary files of all months together.

## Rules that must always hold
1. Every total equals the sum of the latest reports, whichever summary supplied it.
2. A missing report is never counted as a reported zero.
3. Summaries never take more space than their allowance.
4. A summary is used only if it retains every breakdown that the question needs, and the smallest
   such summary is the one that's used.
5. A report that was accepted is never lost, half applied or applied twice, even if the power fails
   or two commands run at once.
6. A damaged file never gives a wrong total.
