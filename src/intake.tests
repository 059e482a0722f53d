const two_clinics = "region,district,facility\nNorth,Hill,A\nNorth,Lake,B\n"

// Returns a line for each report that's read from these files.
fn reports_in(files: [Str]) -> List<Text> {
  var names = Names.new()
  var inbox = Inbox.new(read_roster(two_clinics, edit names))
  for file in files {
    inbox.add_file(file, YearMonth { year: 2026, month: 1 }, edit names)
  }

  inbox.into_reports().map(report => {
    :facility(_, _, name) = report.facility else panic("a report is a facility's")
    counts = report.counts.map((item, count) => " {names.text(item)}={count}")
    "{names.text(name)}:{counts.join("")}"
  })
}

fn mistake_in_rows(rows: Str) -> Text {
  _ = reports_in(["facility,item,count\n{rows}"]) catch e { return "{e.line}: {e.message}" }
  "none"
}

fn mistake_in_roster(text: Str) -> Text {
  var names = Names.new()
  _ = read_roster(text, edit names) catch e { return "{e.line}: {e.message}" }
  "none"
}

test "rows are gathered into one report for each facility" {
  expect reports_in(["facility,item,count\nA,gloves,1\nB,gloves,0\nA,masks,2\n"])
    == ["A: gloves=1 masks=2", "B: gloves=0"]
}

test "a blank count isn't a zero" {
  expect reports_in(["facility,item,count\nA,gloves,\nA,masks,2\nB,gloves, \n"])
    == ["A: masks=2", "B:"]
}

test "a spreadsheet's file is read" {
  expect reports_in([
    "\u{feff}Count,Note, Item,Facility\r\n 3 ,late,\"gloves, large\",A \r\n,,,\r\n",
  ]) == ["A: gloves, large=3"]
}

test "a count has to be a whole number in range" {
  expect mistake_in_rows("A,gloves,9223372036854775807") == "none"
  count = each("-1", "1.5", "n/a", "1e3", "9223372036854775808", "99999999999999999999")
  expect mistake_in_rows("A,gloves,{count}")
    == "2: the count has to be a whole number from 0 to 9223372036854775807"
}

test "a row that's unclear is refused" {
  expect mistake_in_rows("C,gloves,1") == "2: facility C isn't on this month's list"
  expect mistake_in_rows("Hill,gloves,1") == "2: facility Hill isn't on this month's list"
  expect mistake_in_rows("A,gloves,\nA,gloves,1") == "3: facility A has a second row for gloves"
  expect mistake_in_rows("A,,1") == "2: the item is blank"
  expect mistake_in_rows("A,glo\u{1b}ves,1") == "2: the item has a control character in it"
  expect mistake_in_rows("A,\"gloves,1") == "2: a quote isn't closed"
}

test "a row has a cell for each column" {
  expect mistake_in_rows(each("A,gloves", "A,gloves,1,000", "A,gloves,1,", ","))
    == "2: a row has a different number of cells than the header"
}

test "a facility can't report in two files" {
  expect reports_in([
    "facility,item,count\nA,gloves,1", "facility,item,count\nA,masks,1",
  ]) fails Mistake { line: 2, message: "facility A is in an earlier file too" }
}

test "a report's month and place are found however their headings are typed" {
  header = " Month,facility,REGION,item,count,District "
  expect reports_in(["{header}\n2026-01,B,North,gloves,1,Lake"]) == ["B: gloves=1"]
  (row, problem) = each(
    ("Jan-26,B,North,gloves,1,Lake", "the month is Jan-26, but 2026-01 was expected"),
    ("2026-01,B,South,gloves,1,Lake", "the region is South, but North was expected"),
    ("2026-01,B,North,gloves,,Hill", "the district is Hill, but Lake was expected"),
  )

  expect reports_in(["{header}\n{row}"]) fails Mistake { line: 2, message } and message == problem
}

test "a list's month is ignored" {
  expect mistake_in_roster("month,region,district,facility\nJun-25,North,Hill,A") == "none"
}

test "a list of facilities is checked" {
  expect mistake_in_roster("{two_clinics}South,Bay,A") == "4: facility A is listed twice"
  expect mistake_in_roster("region,district,facility\n") == "1: it lists no facilities"
  expect mistake_in_roster("region,facility\nNorth,A") == "1: there's no column called district"
  expect mistake_in_roster("") == "1: there's no column called region"
}

test "the header of a second list isn't taken for a facility" {
  expect mistake_in_roster("{two_clinics}region,district,facility\nSouth,Bay,C")
    == "4: this row is a second header"
}

type Heading = region | district | facility | note
type Spelling = plain | capitals | spaced | quoted

// One way to save a list. The columns are in the order of their ranks.
data Layout { ranks: [u8; 4], spelling: Spelling, has_byte_order_mark: Bool }

fn Layout.list_of(self, cells: [Str; 4]) -> Text {
  order = Heading.all.sorted_by(heading => @ranks[Int(heading)])
  header = order.map(heading => match @spelling {
    :plain => "{heading.name}"
    :capitals => heading.name.upper_ascii()
    :spaced => " {heading.name} "
    :quoted => "\"{heading.name}\""
  })

  mark = if @has_byte_order_mark { "\u{feff}" } else { "" }
  "{mark}{header.join(",")}\r\n{order.map(heading => cells[Int(heading)]).join(",")}\r\n"
}

test "lists that are each read alone are refused where they're joined" (
  first: Layout,
  second: Layout,
) {
  north = first.list_of(["North", "Hill", "A", "new"])

  // A name may well be that of a column.
  south = second.list_of(["South", "District", "Facility", "old"])
  expect mistake_in_roster(north) == "none" and mistake_in_roster(south) == "none"
  expect mistake_in_roster(north + south).starts_with("3: ")
}

test "two ignored columns can share a name" {
  expect reports_in(["note,facility,item,count,note\nlate,A,gloves,1,checked"]) == ["A: gloves=1"]
}

// A heading that a file may add, a cell to go below it, and which kinds of file read it.
table Extra | heading: Str | cell: Str | in_reports: Bool | in_lists: Bool {
  unnamed   | ""           | "x"       | false            | false
  note      | "note"       | "late"    | false            | false
  loud_note | " NOTE"      | "7"       | false            | false
  month     | "Month"      | "2026-01" | true             | false
  region    | "region "    | "North"   | true             | true
  district  | "district"   | "Hill"    | true             | true
  facility  | "FACILITY"   | "A"       | true             | true
  item      | "item"       | "gloves"  | true             | false
  count     | "count"      | "1"       | true             | false
}

type Extras = List<(Extra, u8)> where it.size <= 4

test "a repeated name refuses a file just if that column is read" (extras: Extras, is_list: Bool) {
  var columns: List<Extra> = if is_list {
    [:region, :district, :facility]
  } else {
    [:facility, :item, :count]
  }

  for (extra, at) in extras { columns.insert(Int(at) % (columns.size + 1), extra) }
  header = columns.map(column => column.heading).join(",")
  text = "{header}\n{columns.map(column => column.cell).join(",")}"
  is_unclear = columns.any(column => {
    columns.count(other => other == column) > 1
      and if is_list { column.in_lists } else { column.in_reports }
  })

  if is_list {
    expect mistake_in_roster(text)
      == if is_unclear { "1: two columns have the same name" } else { "none" }
  } else if is_unclear {
    expect reports_in([text]) fails Mistake { line: 1, message: "two columns have the same name" }
  } else {
    expect reports_in([text]) == ["A: gloves=1"]
  }
}

// Returns the renamings that these rows ask for, in a month that lists A and B, or else the
// mistake.
fn renamings_in(rows: Str) -> Text {
  var names = Names.new()
  {
    list = read_correction("region,district,facility, Formerly\n{rows}", edit names)
    check_renamings(list, read_roster(two_clinics, edit names), names)
    list.renamings.map((former, to) => "{names.text(former)} to {names.text(to.name)}").join(", ")
  } catch e {
    "{e.line}: {e.message}"
  }
}

test "a blank old name, or the row's own, says nothing" {
  expect renamings_in("N,H,A, A \nN,H,B, \nN,H,C,C") == ""
  expect renamings_in("N,H,C, A \nN,H,B,Z") == "A to C, Z to B"
}

test "an old name is in just one row's formerly, and in no row's facility" {
  expect renamings_in("N,H,C,A\nN,H,D,A") == "3: A can't be renamed D: line 2 renames it C"
  reason = "the old name is also listed as a facility"
  expect renamings_in(each("N,H,C,A\nN,H,A,", "N,H,C,A\nN,H,A,A", "N,H,C,A\nN,H,A,B"))
    == "2: A can't be renamed C: {reason}"
  expect renamings_in("N,H,A,\nN,H,C,A") == "3: A can't be renamed C: {reason}"
  expect renamings_in("N,H,A,B\nN,H,B,A") == "2: B can't be renamed A: {reason}"
  expect renamings_in("N,H,A,\u{1b}") == "2: the old name has a control character in it"
}

test "exactly one of the old and new names is on the month's list" {
  expect renamings_in("N,H,B,A") == "2: A can't be renamed B: both are on this month's list"
  expect renamings_in("N,H,A,\nN,H,D,C")
    == "3: C can't be renamed D: neither is on this month's list"
}

test "formerly is read only in a corrected list" {
  text = "region,district,facility,formerly,formerly\nN,H,A,B,\nN,H,B,B,\nN,H,C,B,"
  expect mistake_in_roster(text) == "none"
  var names = Names.new()
  expect read_correction(text, edit names) fails Mistake {
    line: 1,
    message: "two columns have the same name",
  }
}

table Space   | text: Str {
  ordinary    | " "
  tab         | "\t"
  no_break    | "\u{a0}"
  thin        | "\u{2009}"
  narrow      | "\u{202f}"
  ideographic | "\u{3000}"
}

// What surrounds a heading. Before it, none stands for a byte-order mark.
data Padding { before: List<Space?>, after: List<Space> }

fn Padding.around(self, heading: Str) -> Text {
  before = @before.map(space => space?.text else "\u{feff}")
  "{before.join("")}{heading}{@after.map(space => space.text).join("")}"
}

// What a file comes to as reports, and as a corrected list.
fn readings_of(text: Str) -> (Text, Text) {
  var names = Names.new()
  as_reports = reports_in([text]).join(" ") catch e { "{e.line}: {e.message}" }
  as_list = {
    list = read_correction(text, edit names)
    "{list.roster.facilities.size} listed, {list.renamings.size} renamed"
  } catch e {
    "{e.line}: {e.message}"
  }

  (as_reports, as_list)
}

test "a file is read just the same whatever spaces and byte-order marks pad its headings" (
  paddings: [Padding; 7],
) {
  plain = Column.all.map(column => column.name).join(",")
  padded = Column.all.map(column => paddings[Int(column)].around(column.name)).join(",")
  row = each(
    "2026-01,North,Hill,A,Z,gloves,1",
    "2025-12,North,Hill,A,,gloves,1",
    "2026-01,South,Hill,A,,gloves,1",
    "2026-01,North,Lake,A,,gloves,1",
  )

  expect readings_of("{padded}\n{row}") == readings_of("{plain}\n{row}")
  expect readings_of("{plain}\n{row}\n{padded}") == readings_of("{plain}\n{row}\n{plain}")
}

test "a quoted heading is found after any number of byte-order marks" {
  marks = "\u{feff}".repeat(each(0..4))
  expect readings_of("{marks}\"month\",facility,item,count\n2025-12,A,gloves,1").0
    == "2: the month is 2025-12, but 2026-01 was expected"
}
