// Batches, summaries and files of differences are all lists of cells. A total is the sum of the
// cells that count toward it, so lists can be joined, and rolled up in any order.
import ./shapes { Key, Place, Shape }

// `facilities` is how many gave a count, or in a roster cell, how many are expected to report. That
// is what tells a reported zero from a missing report. An i128 has room for any month's sum.
pub data Tally { used: i128 = 0, facilities: Int = 0 }

pub data Cell { key: Key, tally: Tally }

pub type Tallies = Map<Key, Tally>

pub type Measure = used | facilities

pub spec fn Tally.amount(self, measure: Measure) -> Int {
  match measure {
    :used => Int(@used)
    :facilities => @facilities
  }
}

pub spec fn share(key: Key, tally: Tally, of: Key, measure: Measure) -> Int {
  if key.subject == of.subject and of.place.contains(key.place) { tally.amount(measure) } else { 0 }
}

// What a list of cells says about one place and subject.
pub spec fn sum_for(cells: [Cell], key: Key, measure: Measure) -> Int {
  cells.sum(cell => share(cell.key, cell.tally, key, measure))
}

spec fn sum_of_tallies(tallies: Tallies, key: Key, measure: Measure) -> Int {
  tallies.entry_list().sum(entry => share(entry.key, entry.value, key, measure))
}

// Adds up cells into one tally for each key that `shape` has.
pub fn roll_up(cells: [Cell], shape: Shape) -> Tallies {
  claim every key, _ in result {
    any cell in cells { key.place == cell.key.place.widened_to(shape.level) }
  }

  claim every key: Key {
    every measure: Measure {
      if shape.can_tell(key) {
        sum_of_tallies(result, key, measure) == sum_for(cells, key, measure)
      }
    }
  }

  claim every key: Key {
    every measure: Measure {
      if shape.can_tell(key) and key.place.level() == shape.level {
        (result.get(key) else Tally {}).amount(measure) == sum_for(cells, key, measure)
      }
    }
  }

  var tallies = Map<Key, Tally>()
  for cell in cells {
    if not shape.keeps(cell.key.subject) { continue }
    key = Key { ..cell.key, place: cell.key.place.widened_to(shape.level) }
    edit tally = tallies.get_or_insert(key, Tally {})
    tally.used += cell.tally.used
    tally.facilities += cell.tally.facilities
  }

  tallies
}

pub spec fn has_facilities(tallies: Tallies, key: Key) -> Bool {
  tallies.get(key) is some(tally) and tally.facilities > 0
}

// Leaves out the keys whose cells cancel out, as those of a withdrawn report do.
pub fn keys_with_facilities(tallies: Tallies) -> List<Key> {
  claim every key: Key {
    result.count_of(key) == if has_facilities(tallies, key) { 1 } else { 0 }
  }

  tallies.filter_map((key, tally) => if tally.facilities > 0 { key } else { none })
}

// Rolls cells up into a list, without the cells that add nothing.
pub fn summarize(cells: [Cell], shape: Shape) -> List<Cell> {
  // A summary gives the same total as its cells, for all that it retains.
  claim every key: Key {
    every measure: Measure {
      if shape.can_tell(key) {
        sum_for(result, key, measure) == sum_for(cells, key, measure)
      }
    }
  }

  var summary = List<Cell>()
  entries = roll_up(cells, shape).entry_list()
  for at, entry in entries {
    invariant every key: Key {
      every measure: Measure {
        sum_for(summary, key, measure)
          == entries[..at].sum(done => share(done.key, done.value, key, measure))
      }
    }

    if entry.value != Tally {} { summary.push(Cell { key: entry.key, tally: entry.value }) }
  }

  summary
}

pub fn Cell.negated(self) -> Cell {
  Cell { key: @key, tally: Tally { used: -@tally.used, facilities: -@tally.facilities } }
}
