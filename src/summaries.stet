// Measures and builds summary files. A summary is always of its month's batch alone, without the
// differences, so the same differences patch whichever file a question reads.
import time { YearMonth }
import ./catalog { StoredFile, Summary }
import ./cells { Cell }
import ./contents { Contents }
import ./names { Names }
import ./shapes
import ./sheets
import ./store { Store }

// Describes each summary that could be built from a batch, so that planning needn't read it.
pub fn candidates(month: YearMonth, revision: Int, batch: [Cell], names: Names) -> List<Summary> {
  claim every summary in result { summary.month == month }
  claim every disk: Contents {
    if contents.descriptions_agree(disk) {
      every summary in result { contents.holds_summary(disk, summary, batch) }
    }
  }

  var all = List<Summary>()
  for shape in shapes.summary_shapes() {
    name = catalog.file_name(month, revision, :summary(shape))
    all.push(Summary { month, shape, file: describe(name, cells.summarize(batch, shape), names) })
  }

  all
}

// The file that these cells would make. It's checked against this when it's written or read.
pub fn describe(take name: Text, all: [Cell], names: Names) -> StoredFile {
  StoredFile.of(name, sheets.encode(all, names))
}

// Builds the summaries that the catalog lists, unless their files are there and sound. Every month
// is tried, and then it fails with the first problem, if there was one.
pub fn build_missing(opened: Store) {
  missing =
    opened.catalog.summaries.filter(summary => not opened.is_final_readable_and_sound(summary.file))
  var problems = List<store.Problem>()
  for month, group in missing.group_by(summary => summary.month) {
    build(opened, opened.catalog.months[month].batch, group) catch problem {
      problems.push(problem)
    }
  }

  if problems.first() is some(first) { fail first }
}

fn build(opened: Store, batch_file: StoredFile, wanted: [Summary]) {
  var names = Names.new()
  batch = opened.read_cells(batch_file, edit names)
  for summary in wanted {
    opened.write_summary(summary, sheets.encode(cells.summarize(batch, summary.shape), names))
  }
}
