// Carries a month's reports over to its corrected list of facilities.
import ./cells { Cell, Measure, sum_for }
import ./names { Name }
import ./reports { Roster }
import ./shapes { Key, Place }

// A month's whole corrected list. Its renamings are found by the old name.
pub type Correction {
  pub readonly roster: Roster,
  pub readonly renamings: Map<Name, Renaming> = Map(),
}
  claim every _, renaming in @renamings { @roster.facilities.has(renaming.name) }
  // No two facilities are renamed as one.
  claim every former, renaming in @renamings {
    every other_former, other in @renamings {
      former == other_former or renaming.name != other.name
    }
  }

// A facility's new name, and the line of the list that gives it.
pub data Renaming { name: Name, line: Int }

pub fn Correction.new() -> Correction { Correction { roster: Roster.new() } }

pub fn Correction.add(edit self, region: Name, district: Name, name: Name) {
  @roster.add(region, district, name)
}

pub fn Correction.add_renamed(
  edit self,
  region: Name,
  district: Name,
  former: Name,
  renaming: Renaming,
) {
  proved require not @roster.facilities.has(renaming.name)

  @add(region, district, renaming.name)
  @renamings[former] = renaming
}

// Whether each renaming has exactly one of its names on the current list.
pub spec fn Correction.fits(self, current: Roster) -> Bool {
  every former, renaming in @renamings {
    current.facilities.has(former) != current.facilities.has(renaming.name)
  }
}

// Whether a row of the corrected list is a facility from the current one, wherever it now is.
pub spec fn Correction.continues(self, from: Place, to: Place) -> Bool {
  @roster.lists(to)
    and (from, to) is (:facility(_, _, former), :facility(_, _, name))
    and if @renamings.get(former) is some(renaming) {
      name == renaming.name
    } else {
      name == former
    }
}

// Where a facility from the current list is on the corrected one, unless it's removed.
pub fn Correction.destination(self, place: Place) -> Place? {
  claim every to: Place { (result == to) == @continues(place, to) }

  :facility(_, _, name) = place else return none
  @roster.facilities.get(@renamings.get(name)?.name else name)
}

pub data Changes { added: Int, removed: Int, moved: Int, renamed: Int }

pub fn Correction.changes_from(self, current: Roster) -> Changes {
  kept = current.facilities.filter_map((_, place) => (place, try @destination(place)))
  Changes {
    added: @roster.facilities.size - kept.size,
    removed: current.facilities.size - kept.size,
    moved: kept.count(((from, to)) => from.widened_to(:district) != to.widened_to(:district)),
    renamed: @renamings.count((former, _) => current.facilities.has(former)),
  }
}

pub spec fn Correction.lands_in(self, from: Place, place: Place) -> Bool {
  @destination(from) is some(to) and place.contains(to)
}

// The part of a subject's total that comes from the facilities that will be in a place.
pub spec fn Correction.sum_landing(self, all: [Cell], key: Key, measure: Measure) -> Int {
  all.sum(cell => if cell.key.subject == key.subject and @lands_in(cell.key.place, key.place) {
    cell.tally.amount(measure)
  } else {
    0
  })
}

// Whether a batch has the corrected list, and has each count of `current` in its new place.
pub spec fn Correction.is_applied(self, batch: [Cell], current: [Cell]) -> Bool {
  every key: Key {
    every measure: Measure {
      sum_for(batch, key, measure)
        == if key.subject is :roster {
          reports.sum_of_reports(@roster.with_silent([]), key, measure)
        } else {
          @sum_landing(current, key, measure)
        }
    }
  }
}

pub spec fn Correction.strands_none(self, current: [Cell]) -> Bool {
  every cell in current {
    cell.key.subject is :roster or @destination(cell.key.place) is not none
  }
}

// The facilities that have counts, but no place on the corrected list.
pub data Stranded { facilities: Set<Place> }

// Returns the month's new batch. A withdrawn report's cells have to be cancelled out of `current`
// first, or they count as stranded.
pub fn Correction.carry_over(self, current: [Cell]) -> List<Cell> {
  claim succeeds == @strands_none(current)
  claim if succeeds { @is_applied(result, current) }

  var batch = reports.batch_of(@roster, []), stranded = Set<Place>()
  for at, cell in current {
    invariant @is_applied(batch, current[..at])
      and stranded.is_empty() == @strands_none(current[..at])

    if cell.key.subject is :roster { continue }
    if @destination(cell.key.place) is some(place) {
      batch.push(Cell { ..cell, key: Key { ..cell.key, place } })
    } else {
      _ = stranded.add(cell.key.place)
    }
  }

  if not stranded.is_empty() { fail Stranded { facilities: stranded } }
  batch
}
