// Measures and builds summary files. A summary is always of its month's batch alone, without the
// differences, so the same differences patch whichever file a question reads.
import time { YearMonth }
import ./catalog { StoredFile, Summary }
import ./cells { Cell }
import ./names { Names }
import ./shapes { Shape }
import ./sheets
import ./store { Store }

// Describes each summary that could be built from a batch, so that planning needn't read it.
pub fn candidates(month: YearMonth, revision: Int, batch: [Cell], names: Names) -> List<Summary> {
  claim every summary in result { summary.month == month }

  shapes.summary_shapes().map(shape => {
    name = catalog.file_name(month, "{revision}.{shape.name()}", :summary)
    Summary { month, shape, file: StoredFile.of(name, contents_of(batch, shape, names)) }
  })
}

fn contents_of(batch: [Cell], shape: Shape, names: Names) -> List<u8> {
  sheets.encode(cells.summarize(batch, shape), names)
}

// Builds the summaries that the catalog lists, unless their files are there and sound.
pub fn build_missing(opened: Store) {
  missing = opened.catalog.summaries.filter(summary => not opened.has_intact(summary.file))
  for month, group in missing.group_by(summary => summary.month) {
    var names = Names.new()
    batch = opened.read_cells(opened.catalog.months[month].batch, edit names)
    for summary in group {
      opened.write_summary(summary, contents_of(batch, summary.shape, names))
    }
  }
}
