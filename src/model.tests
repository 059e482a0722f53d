// A slow and obvious version of the store, written from the spec. It keeps only the latest reports,
// and shares no code with the program.

// Two regions each have a district called Hill. The rows are in the order that totals are printed.
pub table Clinic | path: [Str; 3] {
  ash            | ["North", "Hill", "Ash"]
  birch          | ["North", "Hill", "Birch"]
  cedar          | ["North", "Lake", "Cedar"]
  date           | ["South", "Bay", "Date"]
  elm            | ["South", "Hill", "Elm"]
}

pub type Supply = gloves | masks | soap

pub table Amount | text: Str             | number: i128? {
  blank          | ""                    | none
  zero           | "0"                   | 0
  few            | "3"                   | 3
  many           | "70000"               | 70000
  most           | "9223372036854775807" | 9223372036854775807
}

pub type Rows = Map<(Clinic, Supply), Amount>

pub fn facilities_csv() -> Text {
  "region,district,facility\n" + Clinic.all.map(clinic => clinic.path.join(",")).join("\n")
}

pub fn reports_csv(rows: Rows) -> Text {
  lines = rows.map(((clinic, supply), amount) => "{clinic.path[2]},{supply.name},{amount.text}")
  "facility,item,count\n" + lines.join("\n")
}

pub fn resubmit(edit latest: Rows, rows: Rows) {
  latest.retain(((clinic, _), _) => not rows.any(((sender, _), _) => sender == clinic))
  for key, amount in rows { latest[key] = amount }
}

pub type Depth = Int where 0 <= it <= 3
pub type Items = together | separately | only(Supply)

// `near` narrows the question to the name that a clinic has at some depth.
pub data Query { depth: Depth, near: (Clinic, Depth), items: Items }

const columns = ["region", "district", "facility"]

pub fn Query.arguments(self) -> Text {
  (clinic, near_depth) = @near
  var words = ""
  if @depth > 0 { words.add(" --by {columns[@depth - 1]}") }
  if near_depth > 0 {
    words.add(" --{columns[near_depth - 1]} {clinic.path[near_depth - 1]}")
  }

  match @items {
    :together => {}
    :separately => words.add(" --by item")
    :only(supply) => words.add(" --item {supply.name}")
  }

  words
}

// The lines of the answer, without the header.
pub fn Query.lines(self, month: Str, latest: Rows) -> List<Text> {
  (near, near_depth) = @near
  asked = Clinic.all.filter(clinic => {
    near_depth == 0 or clinic.path[near_depth - 1] == near.path[near_depth - 1]
  })

  var lines = List<Text>()
  for place, clinics in asked.group_by(clinic => clinic.label(max(@depth, near_depth))) {
    for (item, supplies) in @item_groups(latest) {
      lines.push("{month},{place}{item}{figures(clinics, supplies, latest)}")
    }
  }

  lines
}

fn Clinic.label(self, depth: Int) -> Text { @path[..depth].map(name => "{name},").join("") }

fn Query.item_groups(self, latest: Rows) -> List<(Text, List<Supply>)> {
  reported = Supply.all.filter(supply => {
    latest.any(((_, given), amount) => given == supply and amount != :blank)
  })

  match @items {
    :together => [("", Supply.all.list())]
    :separately if reported.is_empty() => [(",", Supply.all.list())]
    :separately => reported.map(supply => ("{supply.name},", [supply].list()))
    :only(supply) => [("{supply.name},", [supply])]
  }
}

fn figures(clinics: [Clinic], supplies: [Supply], latest: Rows) -> Text {
  var used: i128 = 0, reported = 0
  for clinic in clinics {
    counts = supplies.filter_map(supply => latest.get((clinic, supply))?.number)
    for count in counts { used += count }
    if not counts.is_empty() { reported += 1 }
  }

  if reported == 0 { ",0,{clinics.size}" } else { "{used},{reported},{clinics.size - reported}" }
}
