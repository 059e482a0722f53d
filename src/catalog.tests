// What the planner is given. Its choice from that is tested in planner.tests.
import ./shapes { Level }

// The months in order, across the end of a year.
table Sample | month: YearMonth {
  november   | YearMonth { year: 2025, month: 11 }
  december   | YearMonth { year: 2025, month: 12 }
  january    | YearMonth { year: 2026, month: 1 }
  february   | YearMonth { year: 2026, month: 2 }
}

fn file_of(size: Size) -> StoredFile { StoredFile { name: "", size, checksum: 0 } }

fn by(level: Level) -> Shape { Shape { level, by_item: false } }

// A finer summary is larger: 10 bytes for the nation, and 40 for facilities.
fn candidates_for(sample: Sample) -> List<Summary> {
  Level.all.map(level => {
    Summary { month: sample.month, shape: by(level), file: file_of(10 + 10 * level.depth) }
  })
}

fn chosen(
  sealed: Map<Sample, Size>,
  questions: [(Sample, Level)],
  allowance: Size,
) -> List<Summary> {
  var saved = Catalog.new(0), asked = Questions {}
  for sample, size in sealed {
    stored = Month { revision: 1, batch: file_of(size), candidates: candidates_for(sample) }
    saved.put_batch(sample.month, stored)
  }

  for (sample, level) in questions { asked.record([sample.month], by(level)) }
  saved.choose_summaries(asked, allowance)
  expect saved.allowance == allowance
  saved.summaries
}

// Seals months of the same size in this order, and names the summaries that are chosen.
fn names_chosen(order: [Sample], questions: [(Sample, Level)], allowance: Size) -> List<Text> {
  picks = chosen(Map.of(order, sample => (sample, Size(100))), questions, allowance)
  picks.map(pick => "{pick.month} {pick.shape.name()}").sorted()
}

test "the newest month is the latest in time, whichever was sealed last" {
  order = each(
    [Sample.november, :december, :january],
    [Sample.january, :december, :november],
    [Sample.november, :january, :december],
  )

  expect names_chosen(order, [(:november, :region)], 1000) == ["2025-11 region", "2026-01 region"]
}

test "a tie goes to the newer month" {
  order = [Sample.december, :january, :november]
  questions: List<(Sample, Level)> = [(:november, :nation), (:december, :nation)]
  expect names_chosen(order, questions[..1], 10) == ["2026-01 nation"]
  expect names_chosen(order, questions, 20) == ["2025-12 nation", "2026-01 nation"]
}

test "an older month is planned for its own questions alone" {
  expect names_chosen(Sample.all, [(:november, :nation), (:december, :facility)], 1000)
    == ["2025-11 nation", "2025-12 facility", "2026-02 facility", "2026-02 nation"]
}

// With so few sizes, months often tie.
table BatchSize | bytes: Size {
  small         | 35
  large         | 100
}

test "the planner gets each month's own size and questions, and the newest gets all questions" (
  sealed: Map<Sample, BatchSize>,
  questions: List<(Sample, Level)>,
  allowance: u8,
) {
  var expected = List<Prospect>()
  for sample in Sample.all.reversed() {
    size = sealed.get(sample) else continue
    var demand = Map<Shape, Size>()
    for (about, level) in questions {
      if about == sample or expected.is_empty() { demand.get_or_insert(by(level), 0) += 1 }
    }

    expected.push(Prospect { batch_size: size.bytes, candidates: candidates_for(sample), demand })
  }

  sizes = Map.of_pairs(sealed.map((sample, size) => (sample, size.bytes)))
  expect chosen(sizes, questions, allowance) == planner.plan(expected, allowance)
}
