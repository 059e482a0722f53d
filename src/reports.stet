// Turns facilities' reports into cells.
import ./cells { Cell, Measure, Tally, sum_for }
import ./names { Name }
import ./shapes { Key, Place, Shape, Subject, finest }

pub type Count = Int where it >= 0

// One facility's counts for a month, by item. With no counts, the facility hasn't reported.
pub data Report { facility: Place, counts: Map<Name, Count> }

// The facilities that are expected to report in a month, by name.
pub type Roster { pub readonly facilities: Map<Name, Place> }
  claim every name, place in @facilities { place is :facility(_, _, own) and own == name }

pub fn Roster.new() -> Roster { Roster { facilities: Map() } }

// Lists a facility, in place of any that has its name.
pub fn Roster.add(edit self, region: Name, district: Name, name: Name) {
  @facilities[name] = :facility(region, district, name)
}

pub spec fn Roster.lists(self, place: Place) -> Bool {
  place is :facility(_, _, name) and @facilities.get(name) == place
}

pub spec fn count_from(reports: [Report], facility: Place) -> Int {
  reports.count(report => report.facility == facility)
}

// Whether the reports are all from listed facilities, and no two are from the same one.
pub spec fn Roster.accepts(self, reports: [Report]) -> Bool {
  every place: Place {
    count_from(reports, place) <= if @lists(place) { 1 } else { 0 }
  }
}

// Whether there's one report for each listed facility, and no other.
pub spec fn Roster.is_filled_by(self, reports: [Report]) -> Bool {
  every place: Place {
    count_from(reports, place) == if @lists(place) { 1 } else { 0 }
  }
}

// The reports that came in, and one with no counts for each listed facility that sent nothing.
pub spec fn Roster.with_silent(self, received: [Report]) -> [Report] {
  claim if @accepts(received) { @is_filled_by(result) }

  prove every place: Place {
    @facilities.values().count(facility => facility == place) == if @lists(place) { 1 } else { 0 }
  }

  received + blanks_for(@facilities.values(), received)
}

spec fn blanks_for(facilities: [Place], received: [Report]) -> [Report] {
  claim every place: Place {
    count_from(result, place)
      == if count_from(received, place) == 0 {
        facilities.count(facility => facility == place)
      } else {
        0
      }
  }

  facilities
    .filter(facility => count_from(received, facility) == 0)
    .map(facility => Report { facility, counts: Map() })
}

// What one report adds to a total. A count that wasn't given adds no facility, and a zero does.
pub spec fn Report.amount(self, subject: Subject, measure: Measure) -> Int {
  match (subject, measure) {
    (:roster, :used) => 0
    (:roster, :facilities) => 1
    (:all_items, :used) => @counts.values().sum()
    (:all_items, :facilities) => if @counts.size > 0 { 1 } else { 0 }
    (:item(item), :used) => @counts.get(item) else 0
    (:item(item), :facilities) => if @counts.has(item) { 1 } else { 0 }
  }
}

pub spec fn Report.share(self, key: Key, measure: Measure) -> Int {
  if key.place.contains(@facility) { @amount(key.subject, measure) } else { 0 }
}

// The true total: the sum of the reports from the facilities in a place.
pub spec fn sum_of_reports(reports: [Report], key: Key, measure: Measure) -> Int {
  reports.sum(report => report.share(key, measure))
}

pub spec fn adds_up_to(all: [Cell], reports: [Report]) -> Bool {
  every key: Key {
    every measure: Measure {
      sum_for(all, key, measure) == sum_of_reports(reports, key, measure)
    }
  }
}

pub fn cells_of(reports: [Report]) -> List<Cell> {
  claim adds_up_to(result, reports)

  var all = List<Cell>()
  for report in reports { all.append(report.cells()) }
  all
}

fn Report.cells(self) -> List<Cell> {
  claim every key: Key {
    every measure: Measure { sum_for(result, key, measure) == @share(key, measure) }
  }

  var all: List<Cell> = [
    Cell { key: Key { place: @facility, subject: :roster }, tally: Tally { facilities: 1 } },
  ]

  var used: i128 = 0
  for item, count in @counts {
    key = Key { place: @facility, subject: :item(item) }
    all.push(Cell { key, tally: Tally { used: count, facilities: 1 } })
    used += count
  }

  if not @counts.is_empty() {
    key = Key { place: @facility, subject: :all_items }
    all.push(Cell { key, tally: Tally { used, facilities: 1 } })
  }

  all
}

// Returns the cells of a month in which only these reports came in.
pub fn batch_of(roster: Roster, take reports: List<Report>) -> List<Cell> {
  claim adds_up_to(result, roster.with_silent(old reports))

  // The facilities that sent nothing add to no total, and not to the number that reported.
  claim every key: Key {
    every measure: Measure {
      key.subject is :roster
        or sum_for(result, key, measure) == sum_of_reports(old reports, key, measure)
    }
  }

  reporting = Set.of(reports.map(report => report.facility))
  silent = roster.facilities.values().filter(facility => not reporting.has(facility))
  prove every place: Place { reporting.has(place) == (count_from(reports, place) != 0) }
  blanks = silent.map(facility => Report { facility, counts: Map() })
  prove identical(blanks, blanks_for(roster.facilities.values(), reports))
  prove every key: Key {
    every measure: Measure {
      key.subject is :roster or sum_of_reports(blanks, key, measure) == 0
    }
  }

  reports.append(blanks)
  cells_of(reports)
}

// Whether a list has just the facilities that a batch expects to report.
pub spec fn Roster.is_that_of(self, batch: [Cell]) -> Bool {
  every place: Place {
    if sum_for(batch, Key { place, subject: :roster }, :facilities) > 0 {
      if place is :facility(_, _, name) { @facilities.has(name) }
    } else {
      not @lists(place)
    }
  }
}

pub fn roster_of(batch: [Cell]) -> Roster {
  claim result.is_that_of(batch)

  tallies = cells.roll_up(batch, Shape { level: :facility, by_item: false })
  var roster = Roster.new()
  keys = cells.keys_with_facilities(tallies)
  for at, key in keys {
    invariant every done in keys[..at] {
      if done.subject is :roster and done.place is :facility(_, _, name) {
        roster.facilities.has(name)
      }
    }

    invariant every place: Place {
      if roster.lists(place) {
        cells.has_facilities(tallies, Key { place, subject: :roster })
      }
    }

    if key.subject is :roster and key.place is :facility(region, district, name) {
      roster.add(region, district, name)
    }
  }

  prove every place: Place {
    if place is :facility(_, _, _)
        and sum_for(batch, Key { place, subject: :roster }, :facilities) > 0 {
      keys.has(Key { place, subject: :roster })
    }
  }

  roster
}

// Returns the cells to add to `current` so that `resubmitted` replaces those facilities' reports.
pub fn differences(current: [Cell], resubmitted: [Report]) -> List<Cell> {
  claim are_differences(result, current, resubmitted)

  withdrawn = withdrawals(current, resubmitted.map(report => report.facility))
  cells.summarize(withdrawn + cells_of(resubmitted), finest)
}

pub spec fn are_differences(patch: [Cell], current: [Cell], resubmitted: [Report]) -> Bool {
  every key: Key {
    every measure: Measure {
      sum_for(patch, key, measure)
        == sum_of_reports(resubmitted, key, measure)
          - sum_at(current, resubmitted.map(report => report.facility), key, measure)
    }
  }
}

// The part of a total that comes from some facilities.
pub spec fn sum_at(all: [Cell], facilities: [Place], key: Key, measure: Measure) -> Int {
  all.sum(cell => if facilities.has(cell.key.place) {
    cells.share(cell.key, cell.tally, key, measure)
  } else {
    0
  })
}

// Returns the cells that cancel out all that `current` says about some facilities.
fn withdrawals(current: [Cell], facilities: [Place]) -> List<Cell> {
  claim every key: Key {
    every measure: Measure {
      sum_for(result, key, measure) == -sum_at(current, facilities, key, measure)
    }
  }

  replaced = Set.of(facilities)
  var withdrawn = List<Cell>()
  for at, cell in current {
    invariant every key: Key {
      every measure: Measure {
        sum_for(withdrawn, key, measure) == -sum_at(current[..at], facilities, key, measure)
      }
    }

    if replaced.has(cell.key.place) { withdrawn.push(cell.negated()) }
  }

  withdrawn
}
