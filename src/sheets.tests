type Word = a | b | c | d
type Path = List<Word> where it.size <= 3
type Counted = roster | all_items | item(Word)
data Sample { path: Path, counted: Counted, tally: Tally }

// Returns the samples as cells, with one for each key.
fn cells_from(samples: [Sample], edit names: Names) -> List<Cell> {
  var tallies = Map<Key, Tally>()
  for sample in samples {
    path = sample.path.map(word => names.intern(word.name))
    subject: Subject = match sample.counted {
      :roster => :roster
      :all_items => :all_items
      :item(word) => :item(names.intern(word.name))
    }

    place = Place.from_path(path) else panic("a path has at most three names")
    tallies[Key { place, subject }] = sample.tally
  }

  tallies.map((key, tally) => Cell { key, tally })
}

test "cells read back as they were written" (samples: List<Sample>) {
  var names = Names.new()
  written = cells_from(samples, edit names)
  back = decode(encode(written, names), edit names) else panic("it should be a sheet")
  expect back.size == written.size and written.all(cell => back.has(cell))
}

test "the bytes depend on neither the cells' order nor the names' numbers" (
  samples: List<Sample>,
  seen_before: List<Word>,
) {
  var names = Names.new(), other_names = Names.new()
  for word in seen_before { _ = other_names.intern(word.name) }
  first = cells_from(samples, edit names)
  second = cells_from(samples, edit other_names).reversed()
  expect encode(first, names) == encode(second, other_names)
}

test "a row that refers to what isn't there is refused" {
  good = Row { path: [0], subjects: [2], used: [5], facilities: [1] }
  row = each(
    good,
    Row { ..good, path: [1] },
    Row { ..good, path: [0, 0, 0, 0] },
    Row { ..good, subjects: [3] },
    Row { ..good, used: [] },
  )

  var names = Names.new()
  saved = bytes.encode(Sheet { places: ["North"], items: ["gloves"], rows: [row] })
  expect (decode(saved, edit names) is not none) == (row == good)
}
