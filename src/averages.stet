// Works out a question's average monthly use over a range, from each month's cells.
import ./answers { Question, Source }
import ./cells { Cell, Tallies, Tally }
import ./names { Names }
import ./shapes { Key, Shape }

// `hundredths` is none if no facility reported in any month. `reported` and `missing` count monthly
// reports.
pub data Average { key: Key, hundredths: i128?, reported: Int, missing: Int }

// What some months add up to. Their totals wouldn't be enough, since a month has none for an item
// that nobody reported, and its facilities still have to count as missing.
pub type Span {
  question: Question,
  tallies: Tallies,
  months_reported: Map<Key, Int>,  // A month with no report isn't a month in which none was used.
  national: List<Cell>,            // These say which items were reported anywhere.
}

pub fn Span.new(take question: Question) -> Span {
  Span { question, tallies: Map(), months_reported: Map(), national: [] }
}

pub fn Span.add_month(edit self, source: Source) {
  shape = @question.shape()
  for key, tally in cells.roll_up(answers.cells_asked_about(@question, source.cells), shape) {
    edit sum = @tallies.get_or_insert(key, Tally {})
    sum.used += tally.used
    sum.facilities += tally.facilities
    if tally.facilities > 0 { @months_reported.increment(key) }
  }

  @national.append(cells.summarize(source.cells, Shape { ..shape, level: :nation }))
}

// Returns an average for each place and subject that's asked about, in the order of their names.
pub fn Span.averages(self, names: Names) -> List<Average> {
  places = answers.places_of(@tallies, names)
  subjects = answers.subjects_of(@question, @national, names)
  answers.totals_of(@tallies, places, subjects).map(total => Average {
    key: total.key,
    hundredths: total.used.map(used => hundredths_of(used, @months_reported[total.key])),
    reported: total.reported,
    missing: total.missing,
  })
}

fn hundredths_of(used: i128, months: Int) -> i128 {
  used.mul_div(100, months, :half_up) else panic("an i128 has room for any range's average")
}

test "an average is rounded to the nearest hundredth, and a half is rounded up" {
  expect hundredths_of(35, 3) == 1167
  expect hundredths_of(13, 3) == 433
  expect hundredths_of(1, 8) == 13
  expect hundredths_of(3, 8) == 38
  expect hundredths_of(1, 201) == 0
  expect hundredths_of(199, 200) == 100
}
