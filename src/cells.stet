// Batches, summaries and files of differences are all lists of cells. A total is the sum of the
// cells that count toward it, so lists can be joined, and rolled up in any order.
import ./shapes { Key, Place, Shape }

// `facilities` is how many gave a count, or in a roster cell, how many are expected to report. That
// is what tells a reported zero from a missing report. An i128 has room for any month's sum.
pub data Tally { used: i128 = 0, facilities: Int = 0 }

pub data Cell { key: Key, tally: Tally }

pub type Tallies = Map<Key, Tally>

// Adds up cells into one tally for each key that `shape` has.
pub fn roll_up(cells: [Cell], shape: Shape) -> Tallies {
  var tallies = Map<Key, Tally>()
  for cell in cells {
    if not shape.keeps(cell.key.subject) { continue }
    key = Key { ..cell.key, place: cell.key.place.widened_to(shape.level) }
    edit tally = tallies.get_or_insert(key, Tally {})
    tally.used += cell.tally.used
    tally.facilities += cell.tally.facilities
  }

  tallies
}

// Rolls cells up into a list, without the cells that add nothing.
pub fn summarize(cells: [Cell], shape: Shape) -> List<Cell> {
  var summary = List<Cell>()
  for key, tally in roll_up(cells, shape) {
    if tally != Tally {} { summary.push(Cell { key, tally }) }
  }

  summary
}

pub fn Cell.negated(self) -> Cell {
  Cell { key: @key, tally: Tally { used: -@tally.used, facilities: -@tally.facilities } }
}
