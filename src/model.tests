// A slow and obvious version of the store, written from the spec. It keeps only the latest reports,
// and shares no code with the program.

// A row of a list of facilities. Two regions each have a district called Hill, and Ash moves from
// one region to the other. The rows are in the order that totals are printed.
pub table Clinic | path: [Str; 3] {
  ash            | ["North", "Hill", "Ash"]
  birch          | ["North", "Hill", "Birch"]
  cedar          | ["North", "Lake", "Cedar"]
  ash_moved      | ["South", "Bay", "Ash"]
  date           | ["South", "Bay", "Date"]
  elm            | ["South", "Hill", "Elm"]
  fir            | ["West", "Dune", "Fir"]
}

// Four months in a row, each with its own list of facilities, and a name that isn't on it.
pub table SampleMonth | text: Str | clinics: List<Clinic>                   | unlisted: Str {
  november            | "2025-11" | [:ash, :birch, :date, :elm]             | "Cedar"
  december            | "2025-12" | [:ash, :birch, :cedar, :date, :fir]     | "Elm"
  january             | "2026-01" | [:ash, :birch, :cedar, :date, :elm]     | "Fir"
  february            | "2026-02" | [:cedar, :ash_moved, :date, :elm, :fir] | "Birch"
}

pub fn SampleMonth.through(self, last: SampleMonth) -> List<SampleMonth> {
  SampleMonth.all.filter(month => Int(self) <= Int(month) <= Int(last))
}

pub type Supply = gloves | masks | soap

pub table Amount | text: Str             | number: i128? {
  blank          | ""                    | none
  zero           | "0"                   | 0
  few            | "3"                   | 3
  many           | "70000"               | 70000
  most           | "9223372036854775807" | 9223372036854775807
}

pub type Rows = Map<(Clinic, Supply), Amount>

// The file is out of order, as the program mustn't rely on that.
pub fn SampleMonth.facilities_csv(self) -> Text {
  "region,district,facility\n" + @clinics.reversed().map(clinic => clinic.path.join(",")).join("\n")
}

// Leaves out the rows of clinics that aren't on the month's list.
pub fn SampleMonth.reports_csv(self, rows: Rows) -> Text {
  var text = "facility,item,count\n"
  for (clinic, supply), amount in rows {
    if @clinics.has(clinic) { text.add("{clinic.path[2]},{supply.name},{amount.text}\n") }
  }

  text
}

// The latest reports of each sealed month, and how often each kind of question was asked of it.
pub data Ministry {
  latest: Map<SampleMonth, Rows> = Map(),
  asked: Map<(SampleMonth, Text), Int> = Map(),
}

pub fn Ministry.receive(edit self, month: SampleMonth, rows: Rows) {
  edit latest = @latest.get_or_insert(month, Map())
  latest.retain(((clinic, _), _) => not rows.any(((sender, _), _) => sender == clinic))
  for (clinic, supply), amount in rows {
    if month.clinics.has(clinic) { latest[(clinic, supply)] = amount }
  }
}

// An answer's lines don't include the header.
pub type Answer = lines(List<Text>) | not_sealed(SampleMonth) | no_such_place

pub fn Ministry.ask(edit self, months: [SampleMonth], query: Query) -> Answer {
  var lines = List<Text>()
  for month in months {
    latest = @latest.get(month) else return :not_sealed(month)
    lines.append(query.lines(month, latest))
  }

  if lines.is_empty() { return :no_such_place }
  for month in months { @asked.increment((month, query.kind())) }
  :lines(lines)
}

// The lines of `status` that count questions, sorted.
pub fn Ministry.question_counts(self) -> List<Text> {
  lines = @asked.map(((month, kind), times) => {
    "{month.text} asked by {kind}: {times.with_noun("time", "times")}"
  })

  lines.sorted()
}

pub type Column = region | district | facility
pub type Items = together | separately | only(Supply) | separately_but_only(Supply)

// Each pick narrows the question to the name that some clinic has in that column. Together, the
// picks may match no clinic.
pub data Query { by: Set<Column>, picks: Map<Column, Clinic>, items: Items }

pub fn Query.arguments(self) -> Text {
  var words = ""
  for column in @by { words.add(" --by {column.name}") }
  for column, clinic in @picks { words.add(" --{column.name} {clinic.path[Int(column)]}") }
  match @items {
    :together => {}
    :separately => words.add(" --by item")
    :only(supply) => words.add(" --item {supply.name}")
    :separately_but_only(supply) => words.add(" --by item --item {supply.name}")
  }

  words
}

// Every way to pick or not pick a region, a district and a facility from among some clinics' names.
pub fn every_choice_of_picks(clinics: [Clinic]) -> List<Map<Column, Clinic>> {
  var choices: List<Map<Column, Clinic>> = [Map()]
  for column in Column.all {
    for picks in copy choices {
      for clinic in clinics {
        var more = copy picks
        more[column] = clinic
        choices.push(more)
      }
    }
  }

  choices
}

// How many of the columns of places the answer has.
fn Query.depth(self) -> Int {
  (@by.keys() + @picks.keys()).map(column => Int(column) + 1).max() else 0
}

fn Query.kind(self) -> Text {
  level = ["nation", "region", "district", "facility"][@depth()]
  if @items is :together { "{level}" } else { "{level}-item" }
}

fn Query.lines(self, month: SampleMonth, latest: Rows) -> List<Text> {
  asked = month.clinics.filter(clinic => {
    @picks.all((column, picked) => clinic.path[Int(column)] == picked.path[Int(column)])
  })

  var lines = List<Text>()
  for place, clinics in asked.group_by(clinic => clinic.label(@depth())) {
    for (item, supplies) in @item_groups(latest) {
      lines.push("{month.text},{place}{item}{figures(clinics, supplies, latest)}")
    }
  }

  lines
}

fn Clinic.label(self, depth: Int) -> Text { @path[..depth].map(name => "{name},").join("") }

fn Query.item_groups(self, latest: Rows) -> List<(Text, List<Supply>)> {
  reported = Supply.all.filter(supply => {
    latest.any(((_, given), amount) => given == supply and amount != :blank)
  })

  match @items {
    :together => [("", Supply.all.list())]
    :separately if reported.is_empty() => [(",", Supply.all.list())]
    :separately => reported.map(supply => ("{supply.name},", [supply].list()))
    :only(supply) | :separately_but_only(supply) => [("{supply.name},", [supply])]
  }
}

fn figures(clinics: [Clinic], supplies: [Supply], latest: Rows) -> Text {
  var used: i128 = 0, reported = 0
  for clinic in clinics {
    counts = supplies.filter_map(supply => latest.get((clinic, supply))?.number)
    for count in counts { used += count }
    if not counts.is_empty() { reported += 1 }
  }

  if reported == 0 { ",0,{clinics.size}" } else { "{used},{reported},{clinics.size - reported}" }
}
