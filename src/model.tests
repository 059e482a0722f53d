// A slow and obvious version of the store, written from the spec. It keeps only the latest reports,
// and shares no code with the program.

// Two regions each have a district called Hill. The rows are in the order that totals are printed.
pub table Clinic | path: [Str; 3] {
  ash            | ["North", "Hill", "Ash"]
  birch          | ["North", "Hill", "Birch"]
  cedar          | ["North", "Lake", "Cedar"]
  date           | ["South", "Bay", "Date"]
  elm            | ["South", "Hill", "Elm"]
}

pub type Supply = gloves | masks | soap

pub table Amount | text: Str             | number: i128? {
  blank          | ""                    | none
  zero           | "0"                   | 0
  few            | "3"                   | 3
  many           | "70000"               | 70000
  most           | "9223372036854775807" | 9223372036854775807
}

pub type Rows = Map<(Clinic, Supply), Amount>

pub fn facilities_csv() -> Text {
  "region,district,facility\n" + Clinic.all.map(clinic => clinic.path.join(",")).join("\n")
}

pub fn reports_csv(rows: Rows) -> Text {
  lines = rows.map(((clinic, supply), amount) => "{clinic.path[2]},{supply.name},{amount.text}")
  "facility,item,count\n" + lines.join("\n")
}

pub fn resubmit(edit latest: Rows, rows: Rows) {
  latest.retain(((clinic, _), _) => not rows.any(((sender, _), _) => sender == clinic))
  for key, amount in rows { latest[key] = amount }
}

pub type Column = region | district | facility
pub type Items = together | separately | only(Supply) | separately_but_only(Supply)

// Each pick narrows the question to the name that some clinic has in that column. Together, the
// picks may match no clinic.
pub data Query { by: Set<Column>, picks: Map<Column, Clinic>, items: Items }

pub fn Query.arguments(self) -> Text {
  var words = ""
  for column in @by { words.add(" --by {column.name}") }
  for column, clinic in @picks { words.add(" --{column.name} {clinic.path[Int(column)]}") }
  match @items {
    :together => {}
    :separately => words.add(" --by item")
    :only(supply) => words.add(" --item {supply.name}")
    :separately_but_only(supply) => words.add(" --by item --item {supply.name}")
  }

  words
}

// Every way to pick or not pick a region, a district and a facility from among some clinics' names.
pub fn every_choice_of_picks(clinics: [Clinic]) -> List<Map<Column, Clinic>> {
  var choices: List<Map<Column, Clinic>> = [Map()]
  for column in Column.all {
    for picks in copy choices {
      for clinic in clinics {
        var more = copy picks
        more[column] = clinic
        choices.push(more)
      }
    }
  }

  choices
}

// How many of the columns of places the answer has.
fn Query.depth(self) -> Int {
  (@by.keys() + @picks.keys()).map(column => Int(column) + 1).max() else 0
}

// The lines of the answer, without the header.
pub fn Query.lines(self, month: Str, latest: Rows) -> List<Text> {
  asked = Clinic.all.filter(clinic => {
    @picks.all((column, picked) => clinic.path[Int(column)] == picked.path[Int(column)])
  })

  var lines = List<Text>()
  for place, clinics in asked.group_by(clinic => clinic.label(@depth())) {
    for (item, supplies) in @item_groups(latest) {
      lines.push("{month},{place}{item}{figures(clinics, supplies, latest)}")
    }
  }

  lines
}

fn Clinic.label(self, depth: Int) -> Text { @path[..depth].map(name => "{name},").join("") }

fn Query.item_groups(self, latest: Rows) -> List<(Text, List<Supply>)> {
  reported = Supply.all.filter(supply => {
    latest.any(((_, given), amount) => given == supply and amount != :blank)
  })

  match @items {
    :together => [("", Supply.all.list())]
    :separately if reported.is_empty() => [(",", Supply.all.list())]
    :separately => reported.map(supply => ("{supply.name},", [supply].list()))
    :only(supply) | :separately_but_only(supply) => [("{supply.name},", [supply])]
  }
}

fn figures(clinics: [Clinic], supplies: [Supply], latest: Rows) -> Text {
  var used: i128 = 0, reported = 0
  for clinic in clinics {
    counts = supplies.filter_map(supply => latest.get((clinic, supply))?.number)
    for count in counts { used += count }
    if not counts.is_empty() { reported += 1 }
  }

  if reported == 0 { ",0,{clinics.size}" } else { "{used},{reported},{clinics.size - reported}" }
}
