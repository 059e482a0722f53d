// Turns facilities' reports into cells.
import ./cells { Cell, Tally }
import ./names { Name }
import ./shapes { Key, Place, finest }

pub type Count = Int where it >= 0

// One facility's counts for a month, by item. With no counts, the facility hasn't reported.
pub data Report { facility: Place, counts: Map<Name, Count> }

// The facilities that are expected to report in a month, by name.
pub type Roster = Map<Name, Place>

pub fn cells_of(reports: [Report]) -> List<Cell> {
  var all = List<Cell>()
  for report in reports { all.append(report.cells()) }
  all
}

fn Report.cells(self) -> List<Cell> {
  var all: List<Cell> = [
    Cell { key: Key { place: @facility, subject: :roster }, tally: Tally { facilities: 1 } },
  ]

  var used: i128 = 0
  for item, count in @counts {
    key = Key { place: @facility, subject: :item(item) }
    all.push(Cell { key, tally: Tally { used: count, facilities: 1 } })
    used += count
  }

  if not @counts.is_empty() {
    key = Key { place: @facility, subject: :all_items }
    all.push(Cell { key, tally: Tally { used, facilities: 1 } })
  }

  all
}

// Returns the cells of a month in which only these reports came in.
pub fn batch_of(roster: Roster, take reports: List<Report>) -> List<Cell> {
  reporting = Set.of(reports.map(report => report.facility))
  for _, facility in roster {
    if not reporting.has(facility) { reports.push(Report { facility, counts: Map() }) }
  }

  cells_of(reports)
}

pub fn roster_of(batch: [Cell]) -> Roster {
  var roster = Map<Name, Place>()
  for cell in batch {
    if cell.key.subject is :roster and cell.key.place is :facility(_, _, name) {
      roster[name] = cell.key.place
    }
  }

  roster
}

// Returns the cells to add to `current` so that `resubmitted` replaces those facilities' reports.
pub fn differences(current: [Cell], resubmitted: [Report]) -> List<Cell> {
  replaced = Set.of(resubmitted.map(report => report.facility))
  withdrawn = current.filter(cell => replaced.has(cell.key.place)).map(cell => cell.negated())
  cells.summarize(withdrawn + cells_of(resubmitted), finest)
}
