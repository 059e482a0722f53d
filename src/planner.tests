import time { YearMonth }
import ./catalog { StoredFile }
import ./shapes { Level }

const january = YearMonth { year: 2026, month: 1 }
const february = YearMonth { year: 2026, month: 2 }
const regions = Shape { level: :region, by_item: false }
const districts = Shape { level: :district, by_item: false }
const items = Shape { level: :nation, by_item: true }

fn summary(month: YearMonth, shape: Shape, size: Size) -> Summary {
  Summary { month, shape, file: StoredFile { name: "", size, checksum: 0 } }
}

fn prospect(month: YearMonth, demand: List<(Shape, Size)>) -> Prospect {
  candidates: List<Summary> = [
    summary(month, regions, 10),
    summary(month, districts, 100),
    summary(month, items, 60),
  ]

  Prospect { batch_size: 1000, candidates, demand: Map.of_pairs(demand) }
}

fn shapes_picked(demand: List<(Shape, Size)>, allowance: Size) -> List<Shape> {
  plan([prospect(january, demand)], allowance).map(pick => pick.shape)
}

test "nothing is built that no question needs" {
  expect shapes_picked([], 1000).is_empty()
  expect shapes_picked([(regions, 1)], 1000) == [regions]
}

test "the saving per byte decides, and not the saving" {
  expect shapes_picked([(regions, 1), (districts, 5)], 100) == [regions]
  expect shapes_picked([(regions, 1), (districts, 50)], 100) == [districts]
}

test "a summary that doesn't fit gives way to one that does" {
  expect shapes_picked([(districts, 50), (items, 1)], 99) == [items]
  expect shapes_picked([(districts, 50), (items, 1)], 160) == [districts, items]
}

test "a summary only gets credit for what those before it don't save" {
  // Regions would save 99 a byte alone, but only 9 after districts. Items save 15.
  expect shapes_picked([(regions, 1), (districts, 50), (items, 1)], 160) == [districts, items]
}

test "months share the allowance" {
  picks = plan([prospect(january, [(districts, 1)]), prospect(february, [(districts, 2)])], 199)
  expect picks == [summary(february, districts, 100)]
}

// The model works out all the reading afresh for each choice that it weighs.
fn reading(prospects: [Prospect], picks: [Summary]) -> Int {
  var bytes = 0
  for month in prospects {
    for needed, times in month.demand {
      var smallest = month.batch_size
      for pick in picks {
        is_suitable = pick.month == month.candidates[0].month
          and Int(pick.shape.level) >= Int(needed.level)
          and (pick.shape.by_item or not needed.by_item)
        if is_suitable and pick.file.size < smallest { smallest = pick.file.size }
      }

      bytes += times * smallest
    }
  }

  bytes
}

fn model_plan(prospects: [Prospect], allowance: Int) -> List<Summary> {
  var picks = List<Summary>()
  loop {
    now = reading(prospects, picks)
    room = allowance - picks.sum(pick => Int(pick.file.size))
    useful = prospects
      .flat_map(month => month.candidates)
      .filter(next => next.file.size <= room and reading(prospects, picks + [next]) < now)
    best = useful.min_by(
      next => F64(reading(prospects, picks + [next]) - now) / F64(next.file.size)
    ) else return picks
    picks.push(best)
  }
}

type SmallSize = Int where 1 <= it <= 40
data SampleMonth { sizes: [SmallSize; 8], times: [u8; 8] }

fn SampleMonth.prospect(self, month: YearMonth) -> Prospect {
  all = Level.all.flat_map(level => [false, true].map(by_item => Shape { level, by_item }))
  Prospect {
    batch_size: 35,
    candidates: List.filled_by(8, at => summary(month, all[at], @sizes[at])),
    demand: Map.of_pairs(List.filled_by(8, at => (all[at], Size(@times[at])))),
  }
}

test "the plan is the one that a slow greedy search finds" (
  first: SampleMonth,
  second: SampleMonth,
  allowance: u8,
) {
  prospects = [first.prospect(january), second.prospect(february)]
  expect plan(prospects, allowance) == model_plan(prospects, allowance)
}
