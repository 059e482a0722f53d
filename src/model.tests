// A slow and obvious version of the store, written from the spec. It keeps only the latest reports,
// and shares no code with the program.

// A row of a list of facilities. Two regions each have a district called Hill, and Ash moves from
// one region to the other. The rows are in the order that totals are printed.
pub table Clinic | path: [Str; 3] {
  ash            | ["North", "Hill", "Ash"]
  birch          | ["North", "Hill", "Birch"]
  cedar          | ["North", "Lake", "Cedar"]
  ash_moved      | ["South", "Bay", "Ash"]
  date           | ["South", "Bay", "Date"]
  elm            | ["South", "Hill", "Elm"]
  fir            | ["West", "Dune", "Fir"]
}

pub fn Clinic.title(self) -> Str { @path[2] }

// Four months in a row, each with the list of facilities that it's sealed with.
pub table SampleMonth | text: Str | clinics: List<Clinic> {
  november            | "2025-11" | [:ash, :birch, :date, :elm]
  december            | "2025-12" | [:ash, :birch, :cedar, :date, :fir]
  january             | "2026-01" | [:ash, :birch, :cedar, :date, :elm]
  february            | "2026-02" | [:cedar, :ash_moved, :date, :elm, :fir]
}

pub fn SampleMonth.through(self, last: SampleMonth) -> List<SampleMonth> {
  SampleMonth.all.filter(month => Int(self) <= Int(month) <= Int(last))
}

pub type Supply = gloves | masks | soap

pub table Amount | text: Str             | number: i128? {
  blank          | ""                    | none
  zero           | "0"                   | 0
  few            | "3"                   | 3
  many           | "70000"               | 70000
  most           | "9223372036854775807" | 9223372036854775807
}

pub type Rows = Map<(Clinic, Supply), Amount>

// The file is out of order, as the program mustn't rely on that.
pub fn facilities_csv(clinics: [Clinic]) -> Text {
  "region,district,facility\n" + clinics.reversed().map(clinic => clinic.path.join(",")).join("\n")
}

// The CSV rows of facility, item and count, less those of clinics that aren't on the list.
pub fn report_rows(clinics: [Clinic], rows: Rows) -> Text {
  var text = ""
  for (clinic, supply), amount in rows {
    if clinics.has(clinic) { text.add("{clinic.path[2]},{supply.name},{amount.text}\n") }
  }

  text
}

// The latest reports of each sealed month, and how often each kind of question was asked of it.
pub data Ministry {
  latest: Map<SampleMonth, Rows> = Map(),
  asked: Map<(SampleMonth, Text), Int> = Map(),
  corrected: Map<SampleMonth, List<Clinic>> = Map(),
  ever_removed: Set<SampleMonth> = Set(),
}

pub fn Ministry.list(self, month: SampleMonth) -> List<Clinic> {
  @corrected.get(month) else month.clinics
}

// A name that isn't on the month's list, and is on another's if there's such a name.
pub fn Ministry.unlisted(self, month: SampleMonth) -> Text {
  stranger = Clinic.all.first_where(clinic => named(@list(month), clinic.title()) is none)
  if stranger is some(clinic) { "{clinic.title()}" } else { "Gum" }
}

fn named(clinics: [Clinic], title: Str) -> Clinic? {
  clinics.first_where(clinic => clinic.title() == title)
}

pub fn Ministry.receive(edit self, month: SampleMonth, rows: Rows) {
  clinics = @list(month)
  edit latest = @latest.get_or_insert(month, Map())
  latest.retain(((clinic, _), _) => not rows.any(((sender, _), _) => sender == clinic))
  for (clinic, supply), amount in rows {
    if clinics.has(clinic) { latest[(clinic, supply)] = amount }
  }
}

// A row of a corrected list.
pub data Entry { clinic: Clinic, formerly: Clinic? = none }

// The old name, if the row gives one that isn't its own.
fn Entry.old_title(self) -> Str? {
  title = (try @formerly).title()
  if title == @clinic.title() { none } else { title }
}

// `rename` takes the old name off the list, and `annotate` only fills in the column.
pub type Amendment = add(Clinic) | drop(Clinic) | rename(from: Clinic, to: Clinic) | annotate(Entry)

pub fn amended(clinics: [Clinic], amendments: [Amendment]) -> List<Entry> {
  var entries = clinics.map(clinic => Entry { clinic })
  for amendment in amendments {
    (dropped, added): (Clinic?, Entry?) = match amendment {
      :add(clinic) => (none, Entry { clinic })
      :drop(clinic) => (clinic, none)
      :rename(from, to) => (from, Entry { clinic: to, formerly: from })
      :annotate(entry) => (none, entry)
    }

    for clinic in [dropped, added?.clinic].filter_map(clinic => clinic) {
      entries.retain(entry => entry.clinic.title() != clinic.title())
    }

    if added is some(entry) { entries.push(entry) }
  }

  entries
}

pub fn entries_csv(entries: [Entry]) -> Text {
  rows = entries.map(entry => "{entry.clinic.path.join(",")},{entry.formerly?.title() else ""}")
  "region,district,facility,formerly\n" + rows.join("\n")
}

// `bad_rows` has the position of each row that breaks a rule about old names.
pub type Relisting = changed(Text) | empty | bad_rows(List<Int>) | would_lose(List<Text>)

pub fn Ministry.relist(edit self, month: SampleMonth, entries: [Entry]) -> Relisting {
  if entries.is_empty() { return :empty }
  (before, after) = (@list(month), entries.map(entry => entry.clinic))
  var bad_rows = List<Int>(), latest: Rows = Map(), kept = List<Clinic>(), moved = 0, renamed = 0
  for at, entry in entries {
    var was = named(before, entry.clinic.title())
    if entry.old_title() is some(title) {
      is_unclear = entries.count(other => other.old_title() == title) > 1
        or named(after, title) is not none
        or (named(before, title) is none) == (was is none)
      if is_unclear { bad_rows.push(at) }
      if was is none {
        was = named(before, title)
        renamed += 1
      }
    }

    earlier = was else continue
    kept.push(earlier)
    if earlier.path[..2] != entry.clinic.path[..2] { moved += 1 }
    for (clinic, supply), amount in @latest[month] {
      if clinic == earlier { latest[(entry.clinic, supply)] = amount }
    }
  }

  if not bad_rows.is_empty() { return :bad_rows(bad_rows) }
  removed = before.filter(clinic => not kept.has(clinic))
  lost = removed.filter(clinic => @has_a_count(month, clinic))
  if not lost.is_empty() {
    return :would_lose(lost.map(clinic => copy clinic.title()).sorted())
  }

  @latest[month] = latest
  @corrected[month] = Clinic.all.filter(clinic => after.has(clinic))
  :changed(
    "{after.size - kept.size} added, {removed.size} removed, {moved} moved, {renamed} renamed"
  )
}

pub type Unsealing = removed | already_removed | never_sealed | has_reports(Int, of: Int)

pub fn Ministry.unseal(edit self, month: SampleMonth, discard: Bool) -> Unsealing {
  if not @latest.has(month) {
    return if @ever_removed.has(month) { :already_removed } else { :never_sealed }
  }

  reported = @list(month).count(clinic => @has_a_count(month, clinic))
  if reported > 0 and not discard { return :has_reports(reported, @list(month).size) }
  _ = @latest.swap_remove(month)
  _ = @corrected.swap_remove(month)
  _ = @ever_removed.add(month)
  :removed
}

fn Ministry.has_a_count(self, month: SampleMonth, clinic: Clinic) -> Bool {
  @latest[month].any(((sender, _), amount) => sender == clinic and amount != :blank)
}

// An answer's lines don't include the header.
pub type Answer = lines(List<Text>) | not_sealed(SampleMonth) | no_such_place

pub fn Ministry.ask(edit self, months: [SampleMonth], query: Query) -> Answer {
  var lines = List<Text>()
  for month in months {
    latest = @latest.get(month) else return :not_sealed(month)
    lines.append(query.lines(month, @list(month), latest))
  }

  if lines.is_empty() { return :no_such_place }
  for month in months { @asked.increment((month, query.kind())) }
  :lines(lines)
}

// This is refused, and counted, just as the same question for totals is.
pub fn Ministry.ask_average(edit self, months: [SampleMonth], query: Query) -> Answer {
  totals = @ask(months, query)
  if totals is not :lines(_) { return totals }

  period = "{months[0].text},{months[months.size - 1].text}"
  listed = Clinic.all.filter(clinic => months.any(month => @list(month).has(clinic)))
  var lines = List<Text>()
  for place, clinics in query.places(listed) {
    for (item, supplies) in query.item_groups(months.map(month => copy @latest[month])) {
      lines.push("{period},{place}{item}{@average_figures(months, clinics, supplies)}")
    }
  }

  :lines(lines)
}

fn Ministry.average_figures(
  self,
  months: [SampleMonth],
  clinics: [Clinic],
  supplies: [Supply],
) -> Text {
  var used: i128 = 0, months_listed = 0, reported = 0, missing = 0
  for month in months {
    listed = clinics.filter(clinic => @list(month).has(clinic))
    if not listed.is_empty() { months_listed += 1 }
    for clinic in listed {
      counts = supplies.filter_map(supply => @latest[month].get((clinic, supply))?.number)
      for count in counts { used += count }
      if counts.is_empty() { missing += 1 } else { reported += 1 }
    }
  }

  if reported == 0 { return ",0,{missing}" }
  thousandths = used * 1000 * (reported + missing) / reported / months_listed
  digits = "{(thousandths + 5) / 10}".pad_start(3, '0')
  "{digits[..digits.size - 2]}.{digits[digits.size - 2..]},{reported},{missing}"
}

// The lines of `status` that count questions, sorted.
pub fn Ministry.question_counts(self) -> List<Text> {
  lines = @asked.filter_map(((month, kind), times) => {
    if not @latest.has(month) { return none }
    "{month.text} asked by {kind}: {times.with_noun("time", "times")}"
  })

  lines.sorted()
}

pub type Column = region | district | facility
pub type Items = together | separately | only(Supply) | separately_but_only(Supply)

// Each pick narrows the question to the name that some clinic has in that column. Together, the
// picks may match no clinic.
pub data Query { by: Set<Column>, picks: Map<Column, Clinic>, items: Items }

pub fn Query.arguments(self) -> Text {
  var words = ""
  for column in @by { words.add(" --by {column.name}") }
  for column, clinic in @picks { words.add(" --{column.name} {clinic.path[Int(column)]}") }
  match @items {
    :together => {}
    :separately => words.add(" --by item")
    :only(supply) => words.add(" --item {supply.name}")
    :separately_but_only(supply) => words.add(" --by item --item {supply.name}")
  }

  words
}

// Every way to pick or not pick a region, a district and a facility from among some clinics' names.
pub fn every_choice_of_picks(clinics: [Clinic]) -> List<Map<Column, Clinic>> {
  var choices: List<Map<Column, Clinic>> = [Map()]
  for column in Column.all {
    for picks in copy choices {
      for clinic in clinics {
        var more = copy picks
        more[column] = clinic
        choices.push(more)
      }
    }
  }

  choices
}

// How many of the columns of places the answer has.
fn Query.depth(self) -> Int {
  (@by.keys() + @picks.keys()).map(column => Int(column) + 1).max() else 0
}

fn Query.kind(self) -> Text {
  level = ["nation", "region", "district", "facility"][@depth()]
  if @items is :together { "{level}" } else { "{level}-item" }
}

// The clinics in each place that's asked about, by that place's columns.
fn Query.places(self, list: [Clinic]) -> Map<Text, List<Clinic>> {
  asked = list.filter(clinic => {
    @picks.all((column, picked) => clinic.path[Int(column)] == picked.path[Int(column)])
  })

  asked.group_by(clinic => clinic.label(@depth()))
}

fn Query.lines(self, month: SampleMonth, list: [Clinic], latest: Rows) -> List<Text> {
  var lines = List<Text>()
  for place, clinics in @places(list) {
    for (item, supplies) in @item_groups([latest]) {
      lines.push("{month.text},{place}{item}{figures(clinics, supplies, latest)}")
    }
  }

  lines
}

fn Clinic.label(self, depth: Int) -> Text { @path[..depth].map(name => "{name},").join("") }

fn Query.item_groups(self, months: [Rows]) -> List<(Text, List<Supply>)> {
  reported = Supply.all.filter(supply => {
    months.any(latest => latest.any(((_, given), amount) => given == supply and amount != :blank))
  })

  match @items {
    :together => [("", Supply.all.list())]
    :separately if reported.is_empty() => [(",", Supply.all.list())]
    :separately => reported.map(supply => ("{supply.name},", [supply].list()))
    :only(supply) | :separately_but_only(supply) => [("{supply.name},", [supply])]
  }
}

fn figures(clinics: [Clinic], supplies: [Supply], latest: Rows) -> Text {
  var used: i128 = 0, reported = 0
  for clinic in clinics {
    counts = supplies.filter_map(supply => latest.get((clinic, supply))?.number)
    for count in counts { used += count }
    if not counts.is_empty() { reported += 1 }
  }

  if reported == 0 { ",0,{clinics.size}" } else { "{used},{reported},{clinics.size - reported}" }
}
