// What each command does to a store.
import time { YearMonth }
import ./answers { Question, Source, Total }
import ./averages { Average, Span }
import ./catalog { Catalog, Month, StoredFile }
import ./cells { Cell, Tally }
import ./contents { Contents, reads_agree, records, writes_agree }
import ./corrections { Changes, Correction }
import ./guarantees
import ./intake { Inbox }
import ./lemmas
import ./names { Names }
import ./reports { Report, Roster }
import ./shapes { Key, Shape }
import ./sheets
import ./store { Store }
import ./store/homes { Home }
import ./summaries

// A CSV file that was handed in.
pub data Upload { name: Text, text: Text }

pub type Refusal =
  | bad_upload(name: Text, mistake: intake.Mistake)
  | already_sealed(YearMonth)
  | not_sealed(YearMonth)
  | no_such_place
  | would_lose_reports(facilities: List<Text>)
  | has_reports(YearMonth, Turnout)

// The change was saved, but a file couldn't then be renamed or cleared away, or a summary built.
// The next change will try again.
pub data SavedButUnfinished { problem: store.Problem }

// How many facilities are on a month's list, and how many of them have any count.
pub data Turnout { facilities: Int, reported: Int }

// Sealing the same reports again succeeds, so that a command that was cut off can be repeated.
pub fn seal(home: Home, month: YearMonth, facilities: Upload, uploads: [Upload]) -> Turnout {
  // A new month holds the reports that were read, and each other listed facility as missing.
  claim before Store.commit(opened, next) {
    opened.catalog.months.has(month)
      or (last intake.read_roster returned roster
        and last read_reports returned received
        and roster.is_filled_by(roster.with_silent(received))
        and next.months.get(month) is some(stored)
        and every disk: Contents {
          if writes_agree(disk) { records(disk, stored, roster.with_silent(received)) }
        })
  }

  // No month that's already sealed changes.
  claim before Store.commit(opened, next) {
    next.keeps_all_but(opened.catalog, month)
      and (not opened.catalog.months.has(month) or next.months == opened.catalog.months)
  }

  claim if succeeds { Store.commit returned _ }

  var names = Names.new()
  roster = intake.read_roster(facilities.text, edit names) catch mistake {
    fail Refusal.bad_upload(facilities.name, mistake)
  }

  received = read_reports(month, roster, uploads, edit names)
  turnout = Turnout {
    facilities: roster.facilities.size,
    reported: received.count(report => not report.counts.is_empty()),
  }

  batch = reports.batch_of(roster, received)
  var opened = store.open_to_change(home)
  var next = copy opened.catalog
  if next.months.get(month) is some(earlier) {
    if not earlier.patches.is_empty()
        or opened.read_either_copy(earlier.batch) != sheets.encode(batch, names) {
      fail Refusal.already_sealed(month)
    }
  } else {
    next.put_batch(month, write_batch(opened, month, next.first_revision(month), batch, names))
  }

  next.choose_summaries(opened.questions(), next.allowance)
  finish(edit opened, next)
  turnout
}

pub data Resubmitted { reports: Int, changed: Int }

// Each report replaces all of that facility's earlier one. Only the differences are stored.
pub fn resubmit(home: Home, month: YearMonth, uploads: [Upload]) -> Resubmitted {
  // The month then holds the new reports in place of those facilities' old ones, and still has one
  // for each facility that it was sealed with.
  claim before Store.commit(opened, next) {
    next.keeps_all_but(opened.catalog, month)
      and opened.catalog.months.get(month) is some(earlier)
      and next.months.get(month) is some(patched)
      and last read_reports returned received
      and every disk: Contents {
        every latest: List<Report> {
          if reads_agree(disk) and writes_agree(disk) and records(disk, earlier, latest) {
            records(disk, patched, guarantees.replaced(latest, received))
              and guarantees.keeps_the_list(latest, received)
          }
        }
      }
  }

  claim if succeeds { Store.commit returned _ }

  var opened = store.open_to_change(home), names = Names.new()
  stored = sealed_month(opened.catalog, month)
  current = read_current(opened, stored, edit names)
  roster = reports.roster_of(current)
  received = read_reports(month, roster, uploads, edit names)
  patch = reports.differences(current, received)
  prove every latest: List<Report> {
    if reports.adds_up_to(current, latest) {
      reports.adds_up_to(current + patch, guarantees.replaced(latest, received))
        and guarantees.keeps_the_list(latest, received)
    }
  } by {
    lemmas.differences_replace_reports(current, latest, roster, received, patch)
    lemmas.the_list_is_kept(latest, roster, received)
  }

  var next = copy opened.catalog
  if not patch.is_empty() {
    name = catalog.file_name(month, stored.revision + 1, :patch)
    file = opened.write_cells(name, patch, names)
    prove every disk: Contents {
      if writes_agree(disk) { contents.holds(disk, file, patch) }
    }

    next.add_patch(month, file)
  }

  prove every disk: Contents {
    if writes_agree(disk) { contents.is_patched(disk, stored, next.months[month], patch) }
  }

  prove every disk: Contents {
    every latest: List<Report> {
      if reads_agree(disk) and writes_agree(disk) and records(disk, stored, latest) {
        records(disk, next.months[month], guarantees.replaced(latest, received))
      }
    }
  }

  finish(edit opened, next)
  Resubmitted { reports: received.size, changed: Set.of(patch.map(cell => cell.key.place)).size }
}

// Replaces a month's batch and differences with one new batch. Returns how many files of
// differences there were.
pub fn merge(home: Home, month: YearMonth) -> Int {
  // No total changes, and no differences are left.
  claim before Store.commit(opened, next) {
    next.keeps_all_but(opened.catalog, month)
      and opened.catalog.months.get(month) is some(earlier)
      and next.months.get(month) is some(merged)
      and merged.patches.is_empty()
      and every disk: Contents {
        every latest: List<Report> {
          if reads_agree(disk) and writes_agree(disk) and records(disk, earlier, latest) {
            records(disk, merged, latest)
          }
        }
      }
  }

  claim if succeeds { Store.commit returned _ }

  var opened = store.open_to_change(home), names = Names.new()
  stored = sealed_month(opened.catalog, month)
  var next = copy opened.catalog
  if not stored.patches.is_empty() {
    current = read_current(opened, stored, edit names)
    replace_batch(opened, edit next, month, cells.summarize(current, shapes.finest), names)
  }

  next.choose_summaries(opened.questions(), next.allowance)
  finish(edit opened, next)
  stored.patches.size
}

// Gives a month a corrected list of facilities, and merges it.
pub fn relist(home: Home, month: YearMonth, facilities: Upload) -> Changes {
  // The month is then as if it had been sealed with the corrected list and the latest reports, and
  // no report is lost or doubled.
  claim before Store.commit(opened, next) {
    next.keeps_all_but(opened.catalog, month)
      and opened.catalog.months.get(month) is some(earlier)
      and next.months.get(month) is some(corrected)
      and corrected.patches.is_empty()
      and last intake.read_correction returned list
      and every disk: Contents {
        every latest: List<Report> {
          if reads_agree(disk)
              and writes_agree(disk)
              and records(disk, earlier, latest)
              and guarantees.is_one_each(latest) {
            records(disk, corrected, guarantees.relisted(latest, list))
              and list.roster.is_filled_by(guarantees.relisted(latest, list))
              and guarantees.have_same_use(latest, guarantees.relisted(latest, list))
          }
        }
      }
  }

  claim if succeeds { Store.commit returned _ }

  var opened = store.open_to_change(home), names = Names.new()
  stored = sealed_month(opened.catalog, month)
  correction = intake.read_correction(facilities.text, edit names) catch mistake {
    fail Refusal.bad_upload(facilities.name, mistake)
  }

  current = read_current(opened, stored, edit names)
  relisted = apply_correction(current, correction, names) catch intake.Mistake(mistake) {
    fail Refusal.bad_upload(facilities.name, mistake)
  }

  var next = copy opened.catalog
  if relisted.is_changed or not stored.patches.is_empty() {
    replace_batch(opened, edit next, month, relisted.batch, names)
  } else {
    prove every disk: Contents {
      every latest: List<Report> {
        if reads_agree(disk) and records(disk, stored, latest) {
          contents.is_just(disk, next.months[month], current)
        }
      }
    }
  }

  next.choose_summaries(opened.questions(), next.allowance)
  finish(edit opened, next)
  relisted.changes
}

data Relisted { batch: List<Cell>, changes: Changes, is_changed: Bool }

fn apply_correction(current: [Cell], list: Correction, names: Names) -> Relisted {
  claim every latest: List<Report> {
    if succeeds and reports.adds_up_to(current, latest) and guarantees.is_one_each(latest) {
      reports.adds_up_to(result.batch, guarantees.relisted(latest, list))
        and list.roster.is_filled_by(guarantees.relisted(latest, list))
        and guarantees.have_same_use(latest, guarantees.relisted(latest, list))
        and (result.is_changed or reports.adds_up_to(current, guarantees.relisted(latest, list)))
    }
  }

  merged = cells.summarize(current, shapes.finest)
  listed = reports.roster_of(merged)
  intake.check_renamings(list, listed, names)
  batch = list.carry_over(merged) catch stranded {
    own_names = stranded.facilities.filter_map(place => place.path().last())
    fail Refusal.would_lose_reports(own_names.map(name => copy names.text(name)).sorted())
  }

  is_changed = list.roster.facilities != listed.facilities
  prove every latest: List<Report> {
    if reports.adds_up_to(current, latest) and guarantees.is_one_each(latest) {
      reports.adds_up_to(batch, guarantees.relisted(latest, list))
        and list.roster.is_filled_by(guarantees.relisted(latest, list))
        and guarantees.have_same_use(latest, guarantees.relisted(latest, list))
        and (is_changed or reports.adds_up_to(current, guarantees.relisted(latest, list)))
    }
  } by {
    lemmas.the_list_is_read(latest, merged, listed)
    lemmas.reports_are_carried_over(merged, latest, listed, list, batch)
    if not is_changed { lemmas.same_list_changes_nothing(latest, listed, list) }
  }

  Relisted { batch, changes: list.changes_from(listed), is_changed }
}

// Removes a month. Returns false if it was already removed.
pub fn unseal(home: Home, month: YearMonth, discard_reports: Bool) -> Bool {
  claim before Store.commit(opened, next) {
    next.keeps_all_but(opened.catalog, month) and not next.months.has(month)
  }

  // No count is discarded, even a zero, unless that was asked for.
  claim before Store.commit(opened, _) {
    if not discard_reports and opened.catalog.months.get(month) is some(earlier) {
      every disk: Contents {
        every latest: List<Report> {
          if reads_agree(disk) and records(disk, earlier, latest) {
            latest.all(report => report.counts.size == 0)
          }
        }
      }
    }
  }

  claim if succeeds { Store.commit returned _ }

  var opened = store.open_to_change(home)
  var next = copy opened.catalog
  is_sealed = next.months.has(month)
  if opened.catalog.months.get(month) is some(stored) {
    if not discard_reports {
      turnout = count_reports(opened, stored)
      if turnout.reported > 0 { fail Refusal.has_reports(month, turnout) }
    }

    next.remove_month(month, opened.readable_damaged_finals(stored))
  } else if not next.removed.has(month) {
    fail Refusal.not_sealed(month)
  }

  next.choose_summaries(opened.questions(), next.allowance)
  finish(edit opened, next)
  is_sealed
}

fn count_reports(opened: Store, stored: Month) -> Turnout {
  claim every disk: Contents {
    every latest: List<Report> {
      if succeeds and reads_agree(disk) and records(disk, stored, latest) {
        result.facilities == latest.size
          and result.reported == latest.count(report => report.counts.size > 0)
      }
    }
  }

  var names = Names.new()
  nation = Shape { level: :nation, by_item: false }
  current = read_current(opened, stored, edit names)
  tallies = cells.roll_up(current, nation)
  turnout = Turnout {
    facilities: (tallies.get(Key { place: :nation, subject: :roster }) else Tally {}).facilities,
    reported: (tallies.get(Key { place: :nation, subject: :all_items }) else Tally {}).facilities,
  }

  prove every latest: List<Report> {
    if reports.adds_up_to(current, latest) {
      turnout.facilities == latest.size
        and turnout.reported == latest.count(report => report.counts.size > 0)
    }
  } by {
    lemmas.national_counts(latest)
  }

  turnout
}

// Chooses the summaries again, within a new allowance if there is one. Returns the new catalog.
pub fn summarize(home: Home, allowance: Size?) -> Catalog {
  claim before Store.commit(opened, next) {
    next.months == opened.catalog.months
      and next.allowance == (allowance else opened.catalog.allowance)
  }

  claim if succeeds { Store.commit returned _ }

  var opened = store.open_to_change(home)
  var next = copy opened.catalog
  next.choose_summaries(opened.questions(), allowance else next.allowance)
  finish(edit opened, next)
  opened.catalog
}

// How a question was answered, and what went wrong without stopping it.
pub type Note =
  | used_files(base: StoredFile, patches: List<StoredFile>)
  | summary_skipped(store.Problem)
  | question_not_counted(store.Problem)

// Passes each month's totals to `add`, and counts the question. They aren't returned in a list,
// since a long range can have tens of millions, and only one month's have to be held at a time.
pub fn total(
  home: Home,
  months: [YearMonth],
  question: Question,
  edit names: Names,
  edit notes: List<Note>,
  add: fn(YearMonth, Total, Names),
) {
  // Each month is answered once and in order, and the question is counted for all of them.
  claim before answer_month(_, month, asked, _, _) {
    months.get(answer_month.calls.size) == month and asked == question
  }

  claim if succeeds {
    answer_month.calls.size == months.size and Store.record_question called
  }

  claim before Store.record_question(_, counted, needed) {
    counted == months and needed == question.shape()
  }

  opened = store.open_to_read(home)
  var has_totals = false
  for month in months {
    for found in answer_month(opened, month, question, edit names, edit notes) {
      add(month, found, names)
      has_totals = true
    }
  }

  if not has_totals { fail Refusal.no_such_place }
  count_question(opened, months, question, edit notes)
}

// Reads the same files as `total`, and counts as the same question. No average is known until every
// month has been read, so they're all returned together.
pub fn average(
  home: Home,
  months: [YearMonth],
  question: Question,
  edit names: Names,
  edit notes: List<Note>,
) -> List<Average> {
  // The averages are those of each month's latest reports, whichever summaries supplied them.
  claim if succeeds {
    any store.open_to_read(_) returned opened {
      every disk: Contents {
        every latest: List<List<Report>> {
          if reads_agree(disk) and contents.records_each(disk, opened.catalog, months, latest) {
            guarantees.are_the_averages(result, question, latest)
          }
        }
      }
    }
  }

  // Each month is read once and in order, and the question is counted for all of them.
  claim before read_source(_, month, needed, _, _) {
    months.get(read_source.calls.size) == month and needed == question.shape()
  }

  claim if succeeds {
    read_source.calls.size == months.size and Store.record_question called
  }

  claim before Store.record_question(_, counted, needed) {
    counted == months and needed == question.shape()
  }

  opened = store.open_to_read(home)
  var span = Span.new(question)
  for at, month in months {
    invariant every disk: Contents {
      every latest: List<List<Report>> {
        if reads_agree(disk) and contents.records_each(disk, opened.catalog, months, latest) {
          span.adds_up_to(latest[..at])
        }
      }
    }

    span.add_month(read_source(opened, month, question.shape(), edit names, edit notes))
  }

  found = span.averages(names)
  if found.is_empty() { fail Refusal.no_such_place }
  count_question(opened, months, question, edit notes)
  found
}

fn count_question(opened: Store, months: [YearMonth], question: Question, edit notes: List<Note>) {
  opened.record_question(months, question.shape()) catch problem {
    notes.push(:question_not_counted(problem))
  }
}

fn answer_month(
  opened: Store,
  month: YearMonth,
  question: Question,
  edit names: Names,
  edit notes: List<Note>,
) -> List<Total> {
  // The answer is that of the latest reports, whichever summary supplied it.
  claim every disk: Contents {
    every latest: List<Report> {
      if succeeds and reads_agree(disk) and records(disk, opened.catalog.months[month], latest) {
        guarantees.is_the_answer(result, question, latest)
      }
    }
  }

  source = read_source(opened, month, question.shape(), edit names, edit notes)
  totals = answers.answer(question, source, names)
  prove every latest: List<Report> {
    if guarantees.gives_totals(source, latest) {
      guarantees.is_the_answer(totals, question, latest)
    }
  } by {
    lemmas.answer_is_right(totals, question, source, latest)
  }

  totals
}

// Reads the smallest suitable summary, or else the batch, along with the month's differences.
fn read_source(
  opened: Store,
  month: YearMonth,
  needed: Shape,
  edit names: Names,
  edit notes: List<Note>,
) -> Source {
  claim if succeeds {
    opened.catalog.months.has(month) and result.shape.retains(needed)
  }

  // The smallest suitable summary is only passed over if it can't be read.
  claim if succeeds and opened.catalog.smallest_summary(month, needed) is some(smallest) {
    Store.read_cells(file: smallest.file) failed _
      or (last Store.read_cells(_, file, _) returned _ and file == smallest.file)
  }

  claim every disk: Contents {
    every latest: List<Report> {
      if succeeds and reads_agree(disk) and records(disk, opened.catalog.months[month], latest) {
        guarantees.gives_totals(result, latest)
      }
    }
  }

  stored = sealed_month(opened.catalog, month)
  patches = read_all(opened, stored.patches, edit names)
  if opened.catalog.smallest_summary(month, needed) is some(summary) {
    {
      base = opened.read_cells(summary.file, edit names)
      notes.push(:used_files(summary.file, stored.patches))

      // allow(slow-guard): these cells come from files, and reading them costs far more.
      return Source { shape: summary.shape, cells: base + patches }
    } catch problem {
      notes.push(:summary_skipped(problem))
    }
  }

  notes.push(:used_files(stored.batch, stored.patches))

  // allow(slow-guard): these cells come from files, and reading them costs far more.
  Source { shape: shapes.finest, cells: opened.read_cells(stored.batch, edit names) + patches }
}

fn sealed_month(saved: Catalog, month: YearMonth) -> Month {
  saved.months.get(month) else fail Refusal.not_sealed(month)
}

// Returns the cells of a month's batch, followed by the differences that have come in since.
fn read_current(opened: Store, stored: Month, edit names: Names) -> List<Cell> {
  claim every disk: Contents {
    every latest: List<Report> {
      if succeeds and reads_agree(disk) and records(disk, stored, latest) {
        reports.adds_up_to(result, latest)
      }
    }
  }

  opened.read_cells(stored.batch, edit names) + read_all(opened, stored.patches, edit names)
}

fn read_all(opened: Store, files: [StoredFile], edit names: Names) -> List<Cell> {
  claim every disk: Contents {
    if succeeds and reads_agree(disk) { contents.hold_together(disk, files, result) }
  }

  var all = List<Cell>()
  for at, file in files {
    invariant every disk: Contents {
      if reads_agree(disk) { contents.hold_together(disk, files[..at], all) }
    }

    all.append(opened.read_cells(file, edit names))
  }

  all
}

// Writes a batch to take the place of a month's files of reports. Those stay in its history, so
// that they aren't taken for later reports if they come back.
fn replace_batch(opened: Store, edit next: Catalog, month: YearMonth, batch: [Cell], names: Names) {
  proved require next.months.has(month)
  claim if succeeds {
    next.keeps_all_but(old next, month)
      and next.months.get(month) is some(stored)
      and stored.patches.is_empty()
      and every disk: Contents {
        if writes_agree(disk) { contents.is_just(disk, stored, batch) }
      }
  }

  earlier = next.months[month]
  written = write_batch(opened, month, earlier.revision + 1, batch, names)
  next.put_batch(month, Month { ..written, merged: earlier.history() })
}

fn write_batch(
  opened: Store,
  month: YearMonth,
  revision: Int,
  batch: [Cell],
  names: Names,
) -> Month {
  claim if succeeds { result.is_all_of(month) and result.patches.is_empty() }
  claim every disk: Contents {
    if succeeds and writes_agree(disk) { contents.is_just(disk, result, batch) }
  }

  claim every disk: Contents {
    every latest: List<Report> {
      if succeeds and writes_agree(disk) and reports.adds_up_to(batch, latest) {
        records(disk, result, latest)
      }
    }
  }

  Month {
    revision,
    batch: opened.write_cells(catalog.file_name(month, revision, :batch), batch, names),
    candidates: summaries.candidates(month, revision, batch, names),
  }
}

fn read_reports(
  month: YearMonth,
  roster: Roster,
  uploads: [Upload],
  edit names: Names,
) -> List<Report> {
  claim if succeeds { roster.accepts(result) }

  var inbox = Inbox.new(roster)
  for upload in uploads {
    inbox.add_file(upload.text, month, edit names) catch mistake {
      fail Refusal.bad_upload(upload.name, mistake)
    }
  }

  inbox.into_reports()
}

// Every change ends here. It commits even if nothing has changed, since an earlier run may have
// been killed before its catalog was safely on the disk.
fn finish(edit opened: Store, take next: Catalog) {
  claim before Store.settle_reports(_) { Store.commit returned _ }
  claim if succeeds { Store.settle_reports returned _ }

  opened.commit(next)
  {
    opened.settle_reports()
    summaries.build_missing(opened)
    opened.refuse_if_replaced()
  } catch problem {
    // What was saved may not be in the store that's there now.
    if problem is :replaced { fail problem }
    opened.refuse_if_replaced() catch :disk(_) {}
    fail SavedButUnfinished { problem }
  }
}
