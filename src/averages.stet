// Works out a question's average monthly use over a range, from each month's cells.
import ./answers { Question, Source, Total }
import ./cells { Cell, Measure, Tallies, Tally, sum_for }
import ./guarantees { sum_over }
import ./lemmas
import ./names { Name, Names }
import ./reports { Report, sum_of_reports }
import ./shapes { Key, Place, Shape, Subject }

// `hundredths` is none if no facility reported in any month. `reported` and `missing` count monthly
// reports.
pub data Average { key: Key, hundredths: i128?, reported: Int, missing: Int }

// What some months add up to. Their totals wouldn't be enough, since a month has none for an item
// that nobody reported, and its facilities still have to count as missing.
pub type Span {
  pub readonly question: Question,
  tallies: Tallies,
  months_listed: Map<Place, Int>,
  national: List<Cell>,  // These say which items were reported anywhere.
}
  claim every key, _ in @tallies { @question.selects(key.place) }

// Whether a span has the sums of these months' reports, for all that its question asks about.
pub spec fn Span.adds_up_to(self, months: [List<Report>]) -> Bool {
  (every key: Key {
    if @question.selects(key.place) and @question.shape().keeps(key.subject) {
      amount_in(@tallies, key, :used) == sum_over(months, key, :used)
        and amount_in(@tallies, key, :facilities) == sum_over(months, key, :facilities)
    }
  })
    and (every place: Place {
      key = Key { place, subject: :roster }
      if @question.selects(place) {
        (@months_listed.get(place) else 0)
          == months.count(latest => sum_of_reports(latest, key, :facilities) > 0)
      }
    })
    and every item: Name {
      key = Key { place: :nation, subject: :item(item) }
      if @question.shape().by_item {
        sum_for(@national, key, :facilities) == sum_over(months, key, :facilities)
      }
    }
}

pub fn Span.new(take question: Question) -> Span {
  claim result.question == old question and result.adds_up_to([])

  Span { question, tallies: Map(), months_listed: Map(), national: [] }
}

pub fn Span.add_month(edit self, source: Source) {
  proved require source.shape.retains(@question.shape())
  claim @question == old @question
  claim every months: List<List<Report>> {
    if months.last() is some(latest)
        and (old self).adds_up_to(months[..months.size - 1])
        and guarantees.gives_totals(source, latest) {
      @adds_up_to(months)
    }
  }

  shape = @question.shape()
  month = cells.roll_up(answers.cells_asked_about(@question, source.cells), shape)
  prove every place: Place {
    @question.selects(place) == (place.level() == shape.level and @question.asks_about(place))
  }

  prove every key, _ in month { @question.selects(key.place) }
  add_tallies(edit @tallies, month)
  count_listed(edit @months_listed, month)
  @national.append(cells.summarize(source.cells, Shape { ..shape, level: :nation }))
}

fn add_tallies(edit sums: Tallies, month: Tallies) {
  claim every key: Key { sums.has(key) == ((old sums).has(key) or month.has(key)) }
  claim every key: Key {
    every measure: Measure {
      amount_in(sums, key, measure)
        == amount_in(old sums, key, measure) + amount_in(month, key, measure)
    }
  }

  for key, tally in month {
    invariant every done: Key {
      sums.has(done) == ((old sums).has(done) or (month.has(done) and not _rest.has(done)))
    }

    invariant every done: Key {
      every measure: Measure {
        amount_in(sums, done, measure)
          == amount_in(old sums, done, measure)
            + if _rest.has(done) { 0 } else { amount_in(month, done, measure) }
      }
    }

    edit sum = sums.get_or_insert(key, Tally {})
    sum.used += tally.used
    sum.facilities += tally.facilities
  }
}

spec fn amount_in(tallies: Tallies, key: Key, measure: Measure) -> Int {
  (tallies.get(key) else Tally {}).amount(measure)
}

fn count_listed(edit months: Map<Place, Int>, month: Tallies) {
  claim every place: Place {
    is_listed = cells.has_facilities(month, Key { place, subject: :roster })
    (months.get(place) else 0) == ((old months).get(place) else 0) + if is_listed { 1 } else { 0 }
  }

  for key, tally in month {
    invariant every place: Place {
      roster = Key { place, subject: :roster }
      is_counted = cells.has_facilities(month, roster) and not _rest.has(roster)
      (months.get(place) else 0)
        == ((old months).get(place) else 0) + if is_counted { 1 } else { 0 }
    }

    if key.subject is :roster and tally.facilities > 0 { months.get_or_insert(key.place, 0) += 1 }
  }
}

// Returns an average for each place and subject that's asked about, in the order of their names.
pub fn Span.averages(self, names: Names) -> List<Average> {
  claim every months: List<List<Report>> {
    if @adds_up_to(months) { guarantees.are_the_averages(result, @question, months) }
  }

  places = answers.places_of(@tallies, names)
  subjects = answers.subjects_of(@question, @national, names)
  totals = answers.totals_of(@tallies, places, subjects)
  prove every months: List<List<Report>> {
    if @adds_up_to(months) {
      every key: Key {
        answers.lines_for(totals, key)
          == if guarantees.has_average(@question, months, key) { 1 } else { 0 }
      }
    }
  } by {
    prove every place: Place {
      places.count_of(place)
        == if @question.selects(place)
            and months.any(latest => guarantees.is_listed(latest, place)) {
              1
            } else {
              0
            }
    } by {
      lemmas.listed_in_some_month(months, place)
    }

    prove every item: Name {
      if @question.by.has(:item) {
        answers.is_counted(@national, item)
          == months.any(latest => guarantees.is_reported(latest, item))
      }
    } by {
      lemmas.reported_in_some_month(months, item)
    }
  }

  @averages_of(totals)
}

fn Span.averages_of(self, totals: [Total]) -> List<Average> {
  proved require every total in totals {
    @question.selects(total.key.place)
      and @question.shape().keeps(total.key.subject)
      and total.is_from(@tallies)
  }

  claim every key: Key {
    result.count(average => average.key == key) == answers.lines_for(totals, key)
  }

  claim every months: List<List<Report>> {
    if @adds_up_to(months) {
      every average in result { guarantees.is_right_average(average, months) }
    }
  }

  totals.map(total => @average_of(total))
}

fn Span.average_of(self, total: Total) -> Average {
  claim result.key == total.key
  claim every months: List<List<Report>> {
    if @adds_up_to(months)
        and @question.selects(total.key.place)
        and @question.shape().keeps(total.key.subject)
        and total.is_from(@tallies) {
      guarantees.is_right_average(result, months)
    }
  } by {
    lemmas.counts_over_months(months, total.key)
  }

  Average {
    key: total.key,
    hundredths: total.used.map(
      used => hundredths_of(used, total.reported, total.missing, @months_listed[total.key.place])
    ),
    reported: total.reported,
    missing: total.missing,
  }
}

// Each missing report counts as the mean of those that came in.
fn hundredths_of(used: i128, reported: Int, missing: Int, months: Int) -> i128 {
  claim if used >= 0 and reported > 0 and missing >= 0 and months > 0 {
    guarantees.is_rounded(Int(result), Int(used) * (reported + missing), reported * months)
  }

  used.mul_div(100 * (i128(reported) + missing), i128(reported) * months, :half_up)
    else panic("an i128 has room for any range's average")
}

test "an average is rounded to the nearest hundredth, and a half is rounded up" {
  expect hundredths_of(35, 3, 0, 3) == 1167
  expect hundredths_of(13, 3, 0, 3) == 433
  expect hundredths_of(1, 8, 0, 8) == 13
  expect hundredths_of(3, 8, 0, 8) == 38
  expect hundredths_of(1, 201, 0, 201) == 0
  expect hundredths_of(199, 200, 0, 200) == 100
}

test "an average with reports missing is rounded just once, however large the product" {
  expect hundredths_of(1, 3, 297, 1) == 10000
  expect hundredths_of(1, 8, 1, 1) == 113

  // This is 2^40 reports of the largest count, and as many that are missing.
  most = i128(Int.max_value())
  expect hundredths_of(most * (1 << 40), 1 << 40, 1 << 40, 1 << 10) == most * 100 * (1 << 31)
}
