// How totals, averages and the store's state are printed.
import csv
import time { YearMonth }
import ./answers { Total }
import ./averages { Average }
import ./catalog { Catalog }
import ./names { Names }
import ./questions { Questions }
import ./shapes { Key, Shape }

// A CSV table of totals or averages. Its names come from districts' files, so none may run as a
// formula.
pub type AnswerTable { shape: Shape, writer: csv.Writer }

pub fn AnswerTable.for_totals(shape: Shape) -> AnswerTable {
  AnswerTable.with_header(["month"], shape, "used")
}

pub fn AnswerTable.add_total(edit self, month: YearMonth, total: Total, names: Names) {
  @writer.write_cell("{month}")
  @write_key(total.key, names)
  @end_row(total.used.map(used => "{used}"), total.reported, total.missing)
}

pub fn AnswerTable.for_averages(shape: Shape) -> AnswerTable {
  AnswerTable.with_header(["from", "to"], shape, "average")
}

// The months are given as text, since they're the same in each of what may be millions of rows.
pub fn AnswerTable.add_average(edit self, from: Str, to: Str, average: Average, names: Names) {
  @writer.write_cell(from)
  @writer.write_cell(to)
  @write_key(average.key, names)
  @end_row(average.hundredths.map(decimal_text), average.reported, average.missing)
}

pub fn AnswerTable.take_text(edit self) -> Text { @writer.take_text() }

fn AnswerTable.with_header(period: [Str], shape: Shape, amount: Str) -> AnswerTable {
  var writer = csv.Writer.for_people(',', line_ending: :lf)
  for column in period { writer.write_cell(column) }
  for column in ["region", "district", "facility"][..shape.level.depth] {
    writer.write_cell(column)
  }

  if shape.by_item { writer.write_cell("item") }
  for column in [amount, "reported", "missing"] { writer.write_cell(column) }
  writer.end_row()
  AnswerTable { shape, writer }
}

fn AnswerTable.write_key(edit self, key: Key, names: Names) {
  for name in key.place.path() { @writer.write_cell(names.text(name)) }
  if @shape.by_item {
    @writer.write_cell(if key.subject is :item(item) { names.text(item) } else { "" })
  }
}

// An amount that isn't known is left blank.
fn AnswerTable.end_row(edit self, amount: Text?, reported: Int, missing: Int) {
  @writer.write_cell(amount else "")
  @writer.write_cell("{reported}")
  @writer.write_cell("{missing}")
  @writer.end_row()
}

fn decimal_text(hundredths: i128) -> Text {
  "{hundredths / 100}.{Int(hundredths % 100).zero_pad(2)}"
}

pub fn space_text(saved: Catalog) -> Text {
  count = saved.summaries.size.with_noun("summary", "summaries")
  "{count} in {saved.summary_bytes()} of {saved.allowance} bytes"
}

pub fn status_text(saved: Catalog, asked: Questions) -> Text {
  var text = "{space_text(saved)}\n"
  for month in saved.months.keys().sorted() {
    stored = saved.months[month]
    text.add("{month} batch: {stored.batch.size} bytes\n")
    for patch in stored.patches { text.add("{month} differences: {patch.size} bytes\n") }
    for summary in saved.summaries.filter(each => each.month == month) {
      text.add("{month} summary by {summary.shape.name()}: {summary.file.size} bytes\n")
    }

    for needed, times in asked.about(month) {
      text.add("{month} asked by {needed.name()}: {times.with_noun("time", "times")}\n")
    }
  }

  text
}
