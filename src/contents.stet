// What a store's files hold, in terms that claims can use. Nothing here runs.
//
// A proof can't see the disk, so the claims about commands hold for any `Contents` that agrees with
// what the command read and wrote. That the real disk is one rests on the file format and the
// checksums, which are only tested. Each run numbers the names afresh, so its `Contents` are the
// last run's under other numbers.
import time { YearMonth }
import ./catalog { Catalog, Month, StoredFile, Summary }
import ./cells { Cell, Measure, sum_for }
import ./reports { Report, sum_of_reports }
import ./shapes { Key }
import ./store { Store }
import ./summaries

// The cells that each name, size and checksum stands for.
pub type Contents = Map<StoredFile, List<Cell>>

pub spec fn sum_in(disk: Contents, file: StoredFile, key: Key, measure: Measure) -> Int {
  if disk.get(file) is some(held) { sum_for(held, key, measure) } else { 0 }
}

pub spec fn sum_in_all(disk: Contents, files: [StoredFile], key: Key, measure: Measure) -> Int {
  files.sum(file => sum_in(disk, file, key, measure))
}

// A file doesn't keep the order of its cells, so only their sums are compared.
pub spec fn holds(disk: Contents, file: StoredFile, all: [Cell]) -> Bool {
  every key: Key {
    every measure: Measure {
      sum_in(disk, file, key, measure) == sum_for(all, key, measure)
    }
  }
}

pub spec fn hold_together(disk: Contents, files: [StoredFile], all: [Cell]) -> Bool {
  every key: Key {
    every measure: Measure {
      sum_in_all(disk, files, key, measure) == sum_for(all, key, measure)
    }
  }
}

// Whether each file that has been read gave the cells that it stands for.
pub spec fn reads_agree(disk: Contents) -> Bool {
  every Store.read_cells(_, file, _) returned found { holds(disk, file, found) }
}

// Whether each summary that has been described stands for the cells that it was described from.
pub spec fn descriptions_agree(disk: Contents) -> Bool {
  every summaries.describe(_, all, _) returned file { holds(disk, file, all) }
}

// Whether each file that has been written or described stands for the cells that it was made from.
pub spec fn writes_agree(disk: Contents) -> Bool {
  descriptions_agree(disk)
    and every Store.write_cells(_, _, all, _) returned file { holds(disk, file, all) }
}

pub spec fn holds_summary(disk: Contents, summary: Summary, batch: [Cell]) -> Bool {
  every key: Key {
    every measure: Measure {
      if summary.shape.can_tell(key) {
        sum_in(disk, summary.file, key, measure) == sum_for(batch, key, measure)
      }
    }
  }
}

spec fn summarizes(disk: Contents, summary: Summary, batch: StoredFile) -> Bool {
  every key: Key {
    every measure: Measure {
      if summary.shape.can_tell(key) {
        sum_in(disk, summary.file, key, measure) == sum_in(disk, batch, key, measure)
      }
    }
  }
}

// The rule that every command keeps for a month: its batch and differences add up to the latest
// reports, and each summary that could be built is of that batch.
pub spec fn records(disk: Contents, stored: Month, latest: [Report]) -> Bool {
  (every summary in stored.candidates { summarizes(disk, summary, stored.batch) })
    and every key: Key {
      every measure: Measure {
        sum_in(disk, stored.batch, key, measure) + sum_in_all(disk, stored.patches, key, measure)
          == sum_of_reports(latest, key, measure)
      }
    }
}

// Whether `latest` has the reports that each of these months records, in the same order.
pub spec fn records_each(
  disk: Contents,
  saved: Catalog,
  months: [YearMonth],
  latest: [List<Report>],
) -> Bool {
  latest.size == months.size and every at, month in months {
    saved.months.get(month) is some(stored) and records(disk, stored, latest[at])
  }
}

// Whether a month differs from what it was just by these cells among its differences.
pub spec fn is_patched(disk: Contents, earlier: Month, stored: Month, patch: [Cell]) -> Bool {
  stored.batch == earlier.batch and stored.candidates == earlier.candidates and every key: Key {
    every measure: Measure {
      sum_in_all(disk, stored.patches, key, measure)
        == sum_in_all(disk, earlier.patches, key, measure) + sum_for(patch, key, measure)
    }
  }
}

// Whether a month has no differences, and its batch and summaries are of these cells.
pub spec fn is_just(disk: Contents, stored: Month, batch: [Cell]) -> Bool {
  stored.patches.is_empty()
    and holds(disk, stored.batch, batch)
    and every summary in stored.candidates { summarizes(disk, summary, stored.batch) }
}
