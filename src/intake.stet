// Reads the CSV files that people send: lists of facilities, and reports.
import csv
import time { YearMonth }
import unicode
import ./corrections { Correction, Renaming }
import ./names { Name, Names }
import ./reports { Count, Report, Roster }
import ./shapes { Place }

pub data Mistake { line: Int, message: Text }

type Column = month | region | district | facility | formerly | item | count

// `positions` says where each Column is among the cells, if the file has it and it's read.
type Row { line: Int, cells: [Text], positions: [Int?] }

// A cell without the spaces around it. A column that isn't there is blank.
fn Row.cell(self, column: Column) -> Str {
  if @positions[Int(column)] is some(at) { unicode.trim(@cells[at]) } else { "" }
}

const list_columns: List<Column> = [:region, :district, :facility]

// Reads the list of facilities that a month is sealed with.
pub fn read_roster(text: Str, edit names: Names) -> Roster {
  var roster = Roster.new()
  each_row(text, required: list_columns, optional: [], row => {
    (region, district, name) = read_new_facility(row, roster, edit names)
    roster.add(region, district, name)
  })

  refuse_if_empty(roster)
  roster
}

// Returns the region, the district and the name of a facility that `roster` doesn't have yet.
fn read_new_facility(row: Row, roster: Roster, edit names: Names) -> (Name, Name, Name) {
  (line, facility) = (row.line, row.cell(:facility))
  name = read_name(facility, "facility", line, edit names)
  region = read_name(row.cell(:region), "region", line, edit names)
  district = read_name(row.cell(:district), "district", line, edit names)
  if roster.facilities.has(name) {
    fail Mistake { line, message: "facility {facility} is listed twice" }
  }

  (region, district, name)
}

fn refuse_if_empty(roster: Roster) {
  if roster.facilities.is_empty() { fail Mistake { line: 1, message: "it lists no facilities" } }
}

// Reads a corrected list, which may give old names in the column formerly.
pub fn read_correction(text: Str, edit names: Names) -> Correction {
  var list = Correction.new()
  each_row(text, required: list_columns, optional: [:formerly], row => {
    (region, district, name) = read_new_facility(row, list.roster, edit names)
    formerly = row.cell(:formerly)
    if formerly.is_empty() or formerly == row.cell(:facility) {
      list.add(region, district, name)
      return
    }

    former = read_name(formerly, "old name", row.line, edit names)
    renaming = Renaming { name, line: row.line }
    if list.renamings.get(former) is some(earlier) {
      reason = "line {earlier.line} renames it {names.text(earlier.name)}"
      fail bad_renaming(former, renaming, reason, names)
    }

    list.add_renamed(region, district, former, renaming)
  })

  refuse_if_empty(list.roster)
  for former, renaming in list.renamings {
    if list.roster.facilities.has(former) {
      fail bad_renaming(former, renaming, "the old name is also listed as a facility", names)
    }
  }

  list
}

// A renaming is still to be done if just its old name is on the month's list, and is already done
// if just its new one is.
pub fn check_renamings(list: Correction, current: Roster, names: Names) {
  claim succeeds == list.fits(current)

  for former, renaming in list.renamings {
    match (current.facilities.has(former), current.facilities.has(renaming.name)) {
      (true, true) => fail bad_renaming(former, renaming, "both are on this month's list", names)
      (false, false) =>
        fail bad_renaming(former, renaming, "neither is on this month's list", names)
      else => {}
    }
  }
}

fn bad_renaming(former: Name, renaming: Renaming, reason: Str, names: Names) -> Mistake {
  message = "{names.text(former)} can't be renamed {names.text(renaming.name)}: {reason}"
  Mistake { line: renaming.line, message }
}

// The reports that one command has read so far. Each facility has at most one.
pub type Inbox { pub readonly roster: Roster, received: Map<Place, Report> = Map() }
  claim every place, report in @received { report.facility == place and @roster.lists(place) }

pub fn Inbox.new(take roster: Roster) -> Inbox { Inbox { roster } }

pub fn Inbox.into_reports(take self) -> List<Report> {
  claim (old self).roster.accepts(result)

  @received.values()
}

// Reads a file with the columns facility, item and count. A blank count is one that isn't known.
// If a row gives a month, a region or a district, that has to be this month or its facility's.
pub fn Inbox.add_file(edit self, text: Str, month: YearMonth, edit names: Names) {
  claim identical(@roster, old @roster)

  var rows = Map<Place, Map<Name, Count?>>()
  month_text = "{month}"
  each_row(
    text,
    required: [:facility, :item, :count],
    optional: [:month, :region, :district],
    row => {
      invariant every place, _ in rows { @roster.lists(place) }

      (line, facility, item) = (row.line, row.cell(:facility), row.cell(:item))
      row.check(:month, month_text)
      place = @roster.facilities.get(read_name(facility, "facility", line, edit names))
        else fail Mistake { line, message: "facility {facility} isn't on this month's list" }
      :facility(region, district, _) = place else panic("a list only has facilities")
      row.check(:region, names.text(region))
      row.check(:district, names.text(district))
      if @received.has(place) {
        fail Mistake { line, message: "facility {facility} is in an earlier file too" }
      }

      item_name = read_name(item, "item", line, edit names)
      edit counts = rows.get_or_insert_by(place, () => Map())
      if counts.has(item_name) {
        fail Mistake { line, message: "facility {facility} has a second row for {item}" }
      }

      counts[item_name] = read_count(row.cell(:count), line)
    },
  )

  for facility, given in rows {
    var counts = Map<Name, Count>()
    for item, count in given {
      if count is some(known) { counts[item] = known }
    }

    @received[facility] = Report { facility, counts }
  }
}

// A blank cell says nothing.
fn Row.check(self, column: Column, expected: Str) {
  said = @cell(column)
  if said.is_empty() or said == expected { return }
  fail Mistake { line: @line, message: "the {column.name} is {said}, but {expected} was expected" }
}

fn read_name(text: Str, column: Str, line: Int, edit names: Names) -> Name {
  if text.is_empty() { fail Mistake { line, message: "the {column} is blank" } }
  for char in text.chars {
    if char.is_unsafe_to_print() {
      fail Mistake { line, message: "the {column} has a control character in it" }
    }
  }

  names.intern(text)
}

fn read_count(text: Str, line: Int) -> Count? {
  if text.is_empty() { return none }
  if text.parse_digits(10) is some(number) and Count.of(number) is some(count) { return count }
  fail Mistake { line, message: "the count has to be a whole number from 0 to {Int.max_value()}" }
}

// Passes on each row below the header. Columns are found by name, and any others are ignored.
fn each_row(text: Str, required: [Column], optional: [Column], handle: fn(Row) fails Mistake) {
  {
    // A named reader would refuse any repeated name, even one that's ignored. The reader skips just
    // one byte-order mark, and another would hide a quote that opens the first heading.
    var reader = csv.reader(without_marks(text), ',')
    header: List<Text> = if reader.next() { copy reader.row } else { [] }
    positions = find_columns(header, reader.line, required + optional)
    if required.first_where(column => positions[Int(column)] is none) is some(absent) {
      fail Mistake { line: 1, message: "there's no column called {absent.name}" }
    }

    reader.max_cells = header.size
    while reader.next() {
      if reader.row.size < header.size { fail csv_mistake(reader.line, :wrong_cell_count) }

      // A spreadsheet saves an empty row as commas.
      if reader.row.all(cell => cell.is_blank()) { continue }
      if is_header(reader.row, required) {
        fail Mistake { line: reader.line, message: "this row is a second header" }
      }

      handle(Row { line: reader.line, cells: reader.row, positions })
    }
  } catch csv.ParseError(e) {
    fail csv_mistake(e.line, if e.kind is :too_many_cells { :wrong_cell_count } else { e.kind })
  }
}

fn find_columns(header: [Text], line: Int, wanted: [Column]) -> List<Int?> {
  var positions = List<Int?>.filled(Column.all.size, none)
  for at, cell in header {
    if wanted.first_where(each => each.is_headed_by(cell)) is some(column) {
      if positions[Int(column)] is not none { fail csv_mistake(line, :duplicate_column) }
      positions[Int(column)] = at
    }
  }

  positions
}

fn csv_mistake(line: Int, kind: csv.ErrorKind) -> Mistake {
  Mistake { line, message: "{kind.message()}" }
}

// Files that are joined end to end keep their headers.
fn is_header(row: [Text], columns: [Column]) -> Bool {
  columns.all(column => row.any(cell => column.is_headed_by(cell)))
}

const byte_order_mark = "\u{feff}"

// Ignores capitals, the spaces around a cell, and the byte-order marks before it. Stripping those
// from the file's start isn't enough: a joined file has its own at its second header, and a mark
// can also come after a space or inside quotes.
fn Column.is_headed_by(self, cell: Str) -> Bool {
  var heading = unicode.trim(cell)
  while heading.starts_with(byte_order_mark) { heading = unicode.trim(without_marks(heading)) }
  heading.equals_no_case_ascii(@name)
}

fn without_marks(text: Str) -> Str {
  var rest = text
  while rest.strip_prefix(byte_order_mark) is some(after) { rest = after }
  rest
}
