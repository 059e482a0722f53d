// Carries a month's reports over to its corrected list of facilities.
import ./cells { Cell }
import ./names { Name }
import ./reports { Roster }
import ./shapes { Key, Place }

// A month's whole corrected list. Its renamings are found by the old name.
pub type Correction {
  pub readonly roster: Roster,
  pub readonly renamings: Map<Name, Renaming> = Map(),
}

// A facility's new name, and the line of the list that gives it.
pub data Renaming { name: Name, line: Int }

pub fn Correction.new() -> Correction { Correction { roster: Roster.new() } }

pub fn Correction.add(edit self, region: Name, district: Name, name: Name) {
  @roster.add(region, district, name)
}

pub fn Correction.add_renamed(
  edit self,
  region: Name,
  district: Name,
  former: Name,
  renaming: Renaming,
) {
  @add(region, district, renaming.name)
  @renamings[former] = renaming
}

// Where a facility from the current list is on the corrected one, unless it's removed.
pub fn Correction.destination(self, place: Place) -> Place? {
  :facility(_, _, name) = place else return none
  @roster.facilities.get(@renamings.get(name)?.name else name)
}

pub data Changes { added: Int, removed: Int, moved: Int, renamed: Int }

pub fn Correction.changes_from(self, current: Roster) -> Changes {
  kept = current.facilities.filter_map((_, place) => (place, try @destination(place)))
  Changes {
    added: @roster.facilities.size - kept.size,
    removed: current.facilities.size - kept.size,
    moved: kept.count(((from, to)) => from.widened_to(:district) != to.widened_to(:district)),
    renamed: @renamings.count((former, _) => current.facilities.has(former)),
  }
}

// The facilities that have counts, but no place on the corrected list.
pub data Stranded { facilities: Set<Place> }

// Returns the month's new batch. A withdrawn report's cells have to be cancelled out of `current`
// first, or they count as stranded.
pub fn Correction.carry_over(self, current: [Cell]) -> List<Cell> {
  var batch = reports.batch_of(@roster, []), stranded = Set<Place>()
  for cell in current {
    if cell.key.subject is :roster { continue }
    if @destination(cell.key.place) is some(place) {
      batch.push(Cell { ..cell, key: Key { ..cell.key, place } })
    } else {
      _ = stranded.add(cell.key.place)
    }
  }

  if not stranded.is_empty() { fail Stranded { facilities: stranded } }
  batch
}
