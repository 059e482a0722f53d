// How totals and the store's state are printed.
import csv
import time { YearMonth }
import ./answers { Total }
import ./catalog { Catalog }
import ./names { Names }
import ./questions { Questions }
import ./shapes { Shape }

// A CSV table of totals. Its names come from districts' files, so none may run as a formula.
pub type TotalsTable { shape: Shape, writer: csv.Writer }

pub fn TotalsTable.new(shape: Shape) -> TotalsTable {
  var writer = csv.Writer.for_people(',', line_ending: :lf)
  writer.write_cell("month")
  for column in ["region", "district", "facility"][..shape.level.depth] {
    writer.write_cell(column)
  }

  if shape.by_item { writer.write_cell("item") }
  for column in ["used", "reported", "missing"] { writer.write_cell(column) }
  writer.end_row()
  TotalsTable { shape, writer }
}

pub fn TotalsTable.add(edit self, month: YearMonth, total: Total, names: Names) {
  @writer.write_cell("{month}")
  for name in total.key.place.path() { @writer.write_cell(names.text(name)) }
  if @shape.by_item {
    @writer.write_cell(if total.key.subject is :item(item) { names.text(item) } else { "" })
  }

  @writer.write_cell(if total.used is some(used) { "{used}" } else { "" })
  @writer.write_cell("{total.reported}")
  @writer.write_cell("{total.missing}")
  @writer.end_row()
}

pub fn TotalsTable.take_text(edit self) -> Text { @writer.take_text() }

pub fn space_text(saved: Catalog) -> Text {
  count = saved.summaries.size.with_noun("summary", "summaries")
  "{count} in {saved.summary_bytes()} of {saved.allowance} bytes"
}

pub fn status_text(saved: Catalog, asked: Questions) -> Text {
  var text = "{space_text(saved)}\n"
  for month in saved.months.keys().sorted() {
    stored = saved.months[month]
    text.add("{month} batch: {stored.batch.size} bytes\n")
    for patch in stored.patches { text.add("{month} differences: {patch.size} bytes\n") }
    for summary in saved.summaries.filter(each => each.month == month) {
      text.add("{month} summary by {summary.shape.name()}: {summary.file.size} bytes\n")
    }

    for needed, times in asked.about(month) {
      text.add("{month} asked by {needed.name()}: {times.with_noun("time", "times")}\n")
    }
  }

  text
}
