// What a right answer, an average, a resubmission and a corrected list mean, in terms of reports
// alone, with the lemmas that the claims in engine.stet need to get there from cells. Nothing here
// runs.
import ./answers { Question, Source, Total }
import ./averages { Average }
import ./cells { Cell, Measure, sum_for }
import ./corrections { Correction }
import ./names { Name }
import ./reports { Report, Roster, adds_up_to, count_from, sum_at, sum_of_reports }
import ./shapes { Key, Place }

// The latest reports after a resubmission.
pub spec fn replaced(latest: [Report], resubmitted: [Report]) -> [Report] {
  not_from(latest, resubmitted.map(report => report.facility)) + resubmitted
}

// Whether a resubmission leaves one report for each facility that the month was sealed with.
pub spec fn keeps_the_list(latest: [Report], resubmitted: [Report]) -> Bool {
  every sealed: Roster {
    if sealed.is_filled_by(latest) { sealed.is_filled_by(replaced(latest, resubmitted)) }
  }
}

pub proof fn the_list_is_kept(latest: [Report], read: Roster, resubmitted: [Report]) {
  require read.accepts(resubmitted)
  require every place: Place {
    if read.lists(place) {
      sum_of_reports(latest, Key { place, subject: :roster }, :facilities) > 0
    }
  }

  claim keeps_the_list(latest, resubmitted)

  spec senders = resubmitted.map(report => report.facility)
  prove every place: Place {
    if read.lists(place) {
      count_from(latest, place)
        == sum_of_reports(latest, Key { place, subject: :roster }, :facilities)
    }
  }

  prove every place: Place { senders.has(place) == (count_from(resubmitted, place) > 0) }
}

// Adding a resubmission's differences gives the totals of the reports that are now the latest.
pub proof fn differences_replace_reports(
  current: [Cell],
  latest: [Report],
  roster: Roster,
  resubmitted: [Report],
  patch: [Cell],
) {
  require adds_up_to(current, latest) and roster.accepts(resubmitted)
  require reports.are_differences(patch, current, resubmitted)

  claim adds_up_to(current + patch, replaced(latest, resubmitted))

  spec senders = resubmitted.map(report => report.facility)
  prove every key: Key {
    every measure: Measure {
      sum_at(current, senders, key, measure)
          + sum_of_reports(not_from(latest, senders), key, measure)
        == sum_of_reports(latest, key, measure)
    }
  } by {
    cells_at_facilities(current, latest, senders, key, measure)
  }
}

spec fn not_from(all: [Report], facilities: [Place]) -> [Report] {
  all.filter(report => not facilities.has(report.facility))
}

proof fn cells_at_facilities(
  current: [Cell],
  latest: [Report],
  facilities: [Place],
  key: Key,
  measure: Measure,
) {
  require adds_up_to(current, latest)
  require every facility in facilities { facility is :facility(_, _, _) }

  claim sum_at(current, facilities, key, measure)
      + sum_of_reports(not_from(latest, facilities), key, measure)
    == sum_of_reports(latest, key, measure)

  if facilities.last() is some(last) {
    spec rest = facilities[..facilities.size - 1]
    spec own = Key { place: last, subject: key.subject }
    spec is_new = key.place.contains(last) and not rest.has(last)
    cells_at_facilities(current, latest, rest, key, measure)
    prove every place: Place { facilities.has(place) == (rest.has(place) or place == last) }
    prove sum_at(current, facilities, key, measure)
      == sum_at(current, rest, key, measure)
        + if is_new { sum_for(current, own, measure) } else { 0 }
    prove sum_of_reports(not_from(latest, rest), key, measure)
      == sum_of_reports(not_from(latest, facilities), key, measure)
        + if is_new { sum_of_reports(latest, own, measure) } else { 0 }
  }
}

// The reports of a month that's sealed with a corrected list, and with the latest report of each
// facility that's still on it, under its new name and place.
pub spec fn relisted(latest: [Report], list: Correction) -> [Report] {
  list.roster.with_silent(carried(latest, list))
}

spec fn carried(latest: [Report], list: Correction) -> [Report] {
  latest.filter(report => list.destination(report.facility) is not none).map(report => Report {
    ..report,
    facility: list.destination(report.facility) else report.facility,
  })
}

// Whether the nation's `used` and `reported` are the same, for each item and for all together.
pub spec fn have_same_use(earlier: [Report], later: [Report]) -> Bool {
  every key: Key {
    every measure: Measure {
      if key.place is :nation and key.subject is not :roster {
        sum_of_reports(later, key, measure) == sum_of_reports(earlier, key, measure)
      }
    }
  }
}

pub spec fn is_one_each(latest: [Report]) -> Bool {
  any sealed: Roster { sealed.is_filled_by(latest) }
}

pub proof fn the_list_is_read(latest: [Report], current: [Cell], listed: Roster) {
  require is_one_each(latest) and adds_up_to(current, latest)
  require listed.is_that_of(current)

  claim listed.is_filled_by(latest)

  prove every place: Place {
    if place is :facility(_, _, _) {
      count_from(latest, place)
        == sum_of_reports(latest, Key { place, subject: :roster }, :facilities)
    }
  }
}

pub proof fn reports_are_carried_over(
  current: [Cell],
  latest: [Report],
  listed: Roster,
  list: Correction,
  batch: [Cell],
) {
  require adds_up_to(current, latest) and listed.is_filled_by(latest) and list.fits(listed)
  require list.is_applied(batch, current) and list.strands_none(current)

  claim adds_up_to(batch, relisted(latest, list))
  claim list.roster.is_filled_by(relisted(latest, list))
  claim have_same_use(latest, relisted(latest, list))

  none_is_doubled(latest, listed, list)
  prove every key: Key {
    every measure: Measure {
      if key.subject is not :roster {
        list.sum_landing(current, key, measure)
          == sum_of_reports(relisted(latest, list), key, measure)
      }
    }
  } by {
    counts_land(current, latest, list, key, measure)
  }

  prove every key: Key {
    every measure: Measure {
      if key.subject is :roster {
        sum_of_reports(list.roster.with_silent([]), key, measure)
          == sum_of_reports(relisted(latest, list), key, measure)
      }
    }
  } by {
    same_facilities(list.roster.with_silent([]), relisted(latest, list), key, measure)
  }

  prove every key: Key {
    every measure: Measure {
      if key.place is :nation and key.subject is not :roster {
        list.sum_landing(current, key, measure) == sum_for(current, key, measure)
      }
    }
  }
}

proof fn none_is_doubled(latest: [Report], listed: Roster, list: Correction) {
  require listed.accepts(latest) and list.fits(listed)

  claim list.roster.accepts(carried(latest, list))

  prove every place: Place {
    count_from(carried(latest, list), place) <= if list.roster.lists(place) { 1 } else { 0 }
  } by {
    one_lands(latest, listed, list, place)
  }
}

proof fn one_lands(latest: [Report], listed: Roster, list: Correction, place: Place) {
  require listed.accepts(latest) and list.fits(listed)

  claim count_from(carried(latest, list), place) <= if list.roster.lists(place) { 1 } else { 0 }

  prove every report in latest {
    count_from(latest, report.facility) > 0 and listed.lists(report.facility)
  }

  if latest.first_where(report => list.destination(report.facility) == place) is some(first) {
    prove every report in latest {
      (list.destination(report.facility) == place) == (report.facility == first.facility)
    }

    prove count_from(carried(latest, list), place) == count_from(latest, first.facility)
  }
}

proof fn counts_land(
  current: [Cell],
  latest: [Report],
  list: Correction,
  key: Key,
  measure: Measure,
) {
  require adds_up_to(current, latest) and key.subject is not :roster

  claim list.sum_landing(current, key, measure)
    == sum_of_reports(relisted(latest, list), key, measure)

  spec places = current.map(cell => cell.key.place) + latest.map(report => report.facility)
  spec landing = places.filter(from => list.lands_in(from, key.place))
  spec national = Key { place: :nation, subject: key.subject }
  cells_at_facilities(current, latest, landing, national, measure)
  prove every cell in current {
    landing.has(cell.key.place) == list.lands_in(cell.key.place, key.place)
  }

  prove every report in latest {
    landing.has(report.facility) == list.lands_in(report.facility, key.place)
  }

  prove list.sum_landing(current, key, measure) == sum_at(current, landing, national, measure)
  spec landed = latest.sum(report => if list.lands_in(report.facility, key.place) {
    report.amount(key.subject, measure)
  } else {
    0
  })

  prove sum_of_reports(carried(latest, list), key, measure) == landed
  prove landed + sum_of_reports(not_from(latest, landing), national, measure)
    == sum_of_reports(latest, national, measure)
  prove sum_of_reports(carried(latest, list), key, measure)
      + sum_of_reports(not_from(latest, landing), national, measure)
    == sum_of_reports(latest, national, measure)
}

proof fn same_facilities(one: [Report], other: [Report], key: Key, measure: Measure) {
  require key.subject is :roster
    and every place: Place { count_from(one, place) == count_from(other, place) }

  claim sum_of_reports(one, key, measure) == sum_of_reports(other, key, measure)

  spec first = one.map(report => report.facility)
  spec second = other.map(report => report.facility)
  prove is_permutation(first, second)
  prove first.count(place => key.place.contains(place))
    == second.count(place => key.place.contains(place))
}

// A list that's the same as the current one leaves the reports as they are.
pub proof fn same_list_changes_nothing(latest: [Report], listed: Roster, list: Correction) {
  require listed.is_filled_by(latest) and list.fits(listed)
  require list.roster.facilities == listed.facilities

  claim every key: Key {
    every measure: Measure {
      sum_of_reports(relisted(latest, list), key, measure) == sum_of_reports(latest, key, measure)
    }
  }

  prove every report in latest { list.destination(report.facility) == report.facility }
  prove identical(carried(latest, list), latest)
  prove every place in list.roster.facilities.values() {
    listed.lists(place) and count_from(latest, place) == 1
  }

  prove relisted(latest, list).size == latest.size
  prove identical(relisted(latest, list), latest)
}

// Whether a source has the sums of these reports, for all that its shape can tell.
pub spec fn gives_totals(source: Source, latest: [Report]) -> Bool {
  every key: Key {
    every measure: Measure {
      if source.shape.can_tell(key) {
        sum_for(source.cells, key, measure) == sum_of_reports(latest, key, measure)
      }
    }
  }
}

pub proof fn answer_is_right(
  totals: [Total],
  question: Question,
  source: Source,
  latest: [Report],
) {
  require source.shape.retains(question.shape()) and gives_totals(source, latest)
  require question.is_answered_by(totals, source.cells)

  claim is_the_answer(totals, question, latest)

  prove every total in totals { is_right(total, latest) } by {
    counts_of_facilities(latest, total.key)
  }

  prove every place: Place {
    if question.selects(place) {
      answers.is_listed(source.cells, place) == is_listed(latest, place)
    }
  } by {
    someone_counts(latest, Key { place, subject: :roster })
  }

  prove every item: Name {
    if question.by.has(:item) {
      answers.is_counted(source.cells, item) == is_reported(latest, item)
    }
  }
}

// Whether every total is right, and there's one for each listed place and item that's asked about.
pub spec fn is_the_answer(totals: [Total], question: Question, latest: [Report]) -> Bool {
  (every total in totals { is_right(total, latest) }) and every key: Key {
    is_wanted = question.selects(key.place)
      and is_listed(latest, key.place)
      and question.shows(key.subject, item => is_reported(latest, item))
    answers.lines_for(totals, key) == if is_wanted { 1 } else { 0 }
  }
}

pub spec fn is_listed(latest: [Report], place: Place) -> Bool {
  latest.any(report => place.contains(report.facility))
}

pub spec fn is_reported(latest: [Report], item: Name) -> Bool {
  latest.any(report => report.counts.has(item))
}

proof fn someone_counts(latest: [Report], key: Key) {
  claim (sum_of_reports(latest, key, :facilities) > 0)
    == latest.any(report => key.place.contains(report.facility) and has_reported(report, key))
}

// `latest` has a report for each facility on the month's list, with no counts if it sent none.
spec fn is_right(total: Total, latest: [Report]) -> Bool {
  total.reported == reporting(latest, total.key)
    and total.missing == silent(latest, total.key)
    and if total.used is some(used) {
      total.reported > 0 and used == sum_of_reports(latest, total.key, :used)
    } else {
      total.reported == 0
    }
}

pub proof fn national_counts(latest: [Report]) {
  claim sum_of_reports(latest, Key { place: :nation, subject: :roster }, :facilities) == latest.size
  claim sum_of_reports(latest, Key { place: :nation, subject: :all_items }, :facilities)
    == latest.count(report => report.counts.size > 0)
}

proof fn counts_of_facilities(latest: [Report], key: Key) {
  claim sum_of_reports(latest, key, :facilities) == reporting(latest, key)
  claim sum_of_reports(latest, Key { ..key, subject: :roster }, :facilities)
    == reporting(latest, key) + silent(latest, key)
}

spec fn reporting(latest: [Report], key: Key) -> Int {
  latest.count(report => key.place.contains(report.facility) and has_reported(report, key))
}

spec fn silent(latest: [Report], key: Key) -> Int {
  latest.count(report => key.place.contains(report.facility) and not has_reported(report, key))
}

spec fn has_reported(report: Report, key: Key) -> Bool {
  match key.subject {
    :roster => true
    :all_items => report.counts.size > 0
    :item(item) => report.counts.has(item)
  }
}

// Whether every average is right, and there's one for each place and item that's asked about and is
// in any of the months. `months` has each month's latest reports.
pub spec fn are_the_averages(found: [Average], question: Question, months: [List<Report>]) -> Bool {
  (every average in found { is_right_average(average, months) }) and every key: Key {
    found.count(average => average.key == key)
      == if has_average(question, months, key) { 1 } else { 0 }
  }
}

pub spec fn has_average(question: Question, months: [List<Report>], key: Key) -> Bool {
  question.selects(key.place)
    and months.any(latest => is_listed(latest, key.place))
    and question.shows(key.subject, item => months.any(latest => is_reported(latest, item)))
}

// Each missing report counts as the mean of those that came in.
pub spec fn is_right_average(average: Average, months: [List<Report>]) -> Bool {
  average.reported == months.sum(latest => reporting(latest, average.key))
    and average.missing == months.sum(latest => silent(latest, average.key))
    and if average.hundredths is some(hundredths) {
      average.reported > 0
        and is_rounded(
          Int(hundredths),
          sum_over(months, average.key, :used) * (average.reported + average.missing),
          average.reported * months_listed(months, average.key.place),
        )
    } else {
      average.reported == 0
    }
}

pub spec fn months_listed(months: [List<Report>], place: Place) -> Int {
  months.count(latest => is_listed(latest, place))
}

// Whether `hundredths` is the nearest to `amount / divisor`, or the higher of two that are as near.
pub spec fn is_rounded(hundredths: Int, amount: Int, divisor: Int) -> Bool {
  -divisor < 2 * (hundredths * divisor - 100 * amount) <= divisor
}

pub spec fn sum_over(months: [List<Report>], key: Key, measure: Measure) -> Int {
  months.sum(latest => sum_of_reports(latest, key, measure))
}

pub proof fn listed_in_some_month(months: [List<Report>], place: Place) {
  claim (sum_over(months, Key { place, subject: :roster }, :facilities) > 0)
    == months.any(latest => is_listed(latest, place))
}

pub proof fn reported_in_some_month(months: [List<Report>], item: Name) {
  claim (sum_over(months, Key { place: :nation, subject: :item(item) }, :facilities) > 0)
    == months.any(latest => is_reported(latest, item))
}

pub proof fn counts_over_months(months: [List<Report>], key: Key) {
  claim sum_over(months, key, :used) >= 0
  claim sum_over(months, key, :facilities) == months.sum(latest => reporting(latest, key))
  claim sum_over(months, Key { ..key, subject: :roster }, :facilities)
    == sum_over(months, key, :facilities) + months.sum(latest => silent(latest, key))
  claim months.sum(latest => silent(latest, key)) >= 0
  claim months.count(
    latest => sum_of_reports(latest, Key { ..key, subject: :roster }, :facilities) > 0
  ) == months_listed(months, key.place)
  claim sum_over(months, key, :facilities) == 0 or months_listed(months, key.place) > 0

  if months.last() is some(latest) {
    counts_over_months(months[..months.size - 1], key)
    counts_of_facilities(latest, key)
    someone_counts(latest, Key { ..key, subject: :roster })
  }
}

// Whether an average is what it would be if each missing report had a count from `low` to `high`,
// as all those that came in do. Supplies are ordered by it, so a gap mustn't drag it down.
pub spec fn fills_gaps_within(
  average: Average,
  months: [List<Report>],
  low: Int,
  high: Int,
) -> Bool {
  due = average.reported + average.missing
  listed = months_listed(months, average.key.place)
  if average.hundredths is some(hundredths) {
    200 * low * due - listed < 2 * Int(hundredths) * listed <= 200 * high * due + listed
  } else {
    true
  }
}

pub proof fn missing_report_is_not_a_zero(
  average: Average,
  months: [List<Report>],
  low: Int,
  high: Int,
) {
  require is_right_average(average, months)
  require every latest in months { are_within(latest, average.key, low, high) }

  claim fills_gaps_within(average, months, low, high)

  sum_is_within(months, average.key, low, high)
  if average.hundredths is some(hundredths) {
    rounding_keeps_bounds(
      Int(hundredths),
      sum_over(months, average.key, :used),
      average.reported,
      average.reported + average.missing,
      months_listed(months, average.key.place),
      low,
      high,
    )
  }
}

proof fn rounding_keeps_bounds(
  hundredths: Int,
  used: Int,
  reported: Int,
  due: Int,
  months: Int,
  low: Int,
  high: Int,
) {
  require reported > 0 and due > 0 and low * reported <= used <= high * reported
  require is_rounded(hundredths, used * due, reported * months)

  claim 200 * low * due - months < 2 * hundredths * months <= 200 * high * due + months
}

// With nothing missing, an average is the mean of the monthly totals that aren't blank.
pub proof fn full_average_is_the_mean(average: Average, months: [List<Report>]) {
  require is_right_average(average, months) and average.missing == 0

  spec known = months.count(latest => reporting(latest, average.key) > 0)
  claim if average.hundredths is some(hundredths) {
    is_rounded(Int(hundredths), sum_over(months, average.key, :used), known)
  }

  listed_months_are_known(months, average.key)
  if average.hundredths is some(hundredths) {
    factor_cancels(Int(hundredths), sum_over(months, average.key, :used), known, average.reported)
  }
}

proof fn listed_months_are_known(months: [List<Report>], key: Key) {
  spec missing = months.sum(latest => silent(latest, key))
  claim missing >= 0
  claim missing > 0
    or months_listed(months, key.place) == months.count(latest => reporting(latest, key) > 0)

  if months.last() is some(latest) {
    listed_months_are_known(months[..months.size - 1], key)
    counts_of_facilities(latest, key)
    someone_counts(latest, Key { ..key, subject: :roster })
  }
}

proof fn factor_cancels(hundredths: Int, amount: Int, divisor: Int, factor: Int) {
  require factor > 0 and is_rounded(hundredths, amount * factor, factor * divisor)

  claim is_rounded(hundredths, amount, divisor)
}

// Whether each report that came in for a line has a count from `low` to `high`.
spec fn are_within(latest: [Report], key: Key, low: Int, high: Int) -> Bool {
  every report in latest {
    if key.place.contains(report.facility) and has_reported(report, key) {
      low <= report.amount(key.subject, :used) <= high
    }
  }
}

proof fn sum_is_within(months: [List<Report>], key: Key, low: Int, high: Int) {
  require every latest in months { are_within(latest, key, low, high) }

  spec reported = months.sum(latest => reporting(latest, key))
  claim low * reported <= sum_over(months, key, :used) <= high * reported

  if months.last() is some(latest) {
    sum_is_within(months[..months.size - 1], key, low, high)
    month_is_within(latest, key, low, high)
  }
}

proof fn month_is_within(latest: [Report], key: Key, low: Int, high: Int) {
  require are_within(latest, key, low, high)

  claim low * reporting(latest, key)
    <= sum_of_reports(latest, key, :used)
    <= high * reporting(latest, key)

  if latest.size > 0 { month_is_within(latest[..latest.size - 1], key, low, high) }
}
