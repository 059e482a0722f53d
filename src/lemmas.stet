// The steps that lead from cells to the promises in guarantees.stet. Nothing here runs, and only
// someone who is mending a proof needs to read it.
import ./answers { Question, Source, Total }
import ./averages { Average }
import ./cells { Cell, Measure, sum_for }
import ./corrections { Correction }
import ./guarantees {
  are_within, carried, fills_gaps_within, gives_totals, has_reported, have_same_use, is_listed,
  is_one_each, is_reported, is_right, is_right_average, is_rounded, is_the_answer, keeps_the_list,
  months_listed, not_from, relisted, replaced, reporting, silent, sum_over,
}
import ./names { Name }
import ./reports { Report, Roster, adds_up_to, count_from, sum_at, sum_of_reports }
import ./shapes { Key, Place }

// --- Totals ---

pub proof fn answer_is_right(
  totals: [Total],
  question: Question,
  source: Source,
  latest: [Report],
) {
  require source.shape.retains(question.shape()) and gives_totals(source, latest)
  require question.is_answered_by(totals, source.cells)

  claim is_the_answer(totals, question, latest)

  prove every total in totals { is_right(total, latest) } by {
    counts_of_facilities(latest, total.key)
  }

  prove every place: Place {
    if question.selects(place) {
      answers.is_listed(source.cells, place) == is_listed(latest, place)
    }
  } by {
    someone_counts(latest, Key { place, subject: :roster })
  }

  prove every item: Name {
    if question.by.has(:item) {
      answers.is_counted(source.cells, item) == is_reported(latest, item)
    }
  }
}

pub proof fn national_counts(latest: [Report]) {
  claim sum_of_reports(latest, Key { place: :nation, subject: :roster }, :facilities) == latest.size
  claim sum_of_reports(latest, Key { place: :nation, subject: :all_items }, :facilities)
    == latest.count(report => report.counts.size > 0)
}

proof fn counts_of_facilities(latest: [Report], key: Key) {
  claim sum_of_reports(latest, key, :facilities) == reporting(latest, key)
  claim sum_of_reports(latest, Key { ..key, subject: :roster }, :facilities)
    == reporting(latest, key) + silent(latest, key)
}

proof fn someone_counts(latest: [Report], key: Key) {
  claim (sum_of_reports(latest, key, :facilities) > 0)
    == latest.any(report => key.place.contains(report.facility) and has_reported(report, key))
}

// --- Resubmissions ---

pub proof fn the_list_is_kept(latest: [Report], read: Roster, resubmitted: [Report]) {
  require read.accepts(resubmitted)
  require every place: Place {
    if read.lists(place) {
      sum_of_reports(latest, Key { place, subject: :roster }, :facilities) > 0
    }
  }

  claim keeps_the_list(latest, resubmitted)

  spec senders = resubmitted.map(report => report.facility)
  prove every place: Place {
    if read.lists(place) {
      count_from(latest, place)
        == sum_of_reports(latest, Key { place, subject: :roster }, :facilities)
    }
  }

  prove every place: Place { senders.has(place) == (count_from(resubmitted, place) > 0) }
}

// Adding a resubmission's differences gives the totals of the reports that are now the latest.
pub proof fn differences_replace_reports(
  current: [Cell],
  latest: [Report],
  roster: Roster,
  resubmitted: [Report],
  patch: [Cell],
) {
  require adds_up_to(current, latest) and roster.accepts(resubmitted)
  require reports.are_differences(patch, current, resubmitted)

  claim adds_up_to(current + patch, replaced(latest, resubmitted))

  spec senders = resubmitted.map(report => report.facility)
  prove every key: Key {
    every measure: Measure {
      sum_at(current, senders, key, measure)
          + sum_of_reports(not_from(latest, senders), key, measure)
        == sum_of_reports(latest, key, measure)
    }
  } by {
    cells_at_facilities(current, latest, senders, key, measure)
  }
}

proof fn cells_at_facilities(
  current: [Cell],
  latest: [Report],
  facilities: [Place],
  key: Key,
  measure: Measure,
) {
  require adds_up_to(current, latest)
  require every facility in facilities { facility is :facility(_, _, _) }

  claim sum_at(current, facilities, key, measure)
      + sum_of_reports(not_from(latest, facilities), key, measure)
    == sum_of_reports(latest, key, measure)

  if facilities.last() is some(last) {
    spec rest = facilities[..facilities.size - 1]
    spec own = Key { place: last, subject: key.subject }
    spec is_new = key.place.contains(last) and not rest.has(last)
    cells_at_facilities(current, latest, rest, key, measure)
    prove every place: Place { facilities.has(place) == (rest.has(place) or place == last) }
    prove sum_at(current, facilities, key, measure)
      == sum_at(current, rest, key, measure)
        + if is_new { sum_for(current, own, measure) } else { 0 }
    prove sum_of_reports(not_from(latest, rest), key, measure)
      == sum_of_reports(not_from(latest, facilities), key, measure)
        + if is_new { sum_of_reports(latest, own, measure) } else { 0 }
  }
}

// --- Corrected lists ---

pub proof fn the_list_is_read(latest: [Report], current: [Cell], listed: Roster) {
  require is_one_each(latest) and adds_up_to(current, latest)
  require listed.is_that_of(current)

  claim listed.is_filled_by(latest)

  prove every place: Place {
    if place is :facility(_, _, _) {
      count_from(latest, place)
        == sum_of_reports(latest, Key { place, subject: :roster }, :facilities)
    }
  }
}

pub proof fn reports_are_carried_over(
  current: [Cell],
  latest: [Report],
  listed: Roster,
  list: Correction,
  batch: [Cell],
) {
  require adds_up_to(current, latest) and listed.is_filled_by(latest) and list.fits(listed)
  require list.is_applied(batch, current) and list.strands_none(current)

  claim adds_up_to(batch, relisted(latest, list))
  claim list.roster.is_filled_by(relisted(latest, list))
  claim have_same_use(latest, relisted(latest, list))

  none_is_doubled(latest, listed, list)
  prove every key: Key {
    every measure: Measure {
      if key.subject is not :roster {
        list.sum_landing(current, key, measure)
          == sum_of_reports(relisted(latest, list), key, measure)
      }
    }
  } by {
    counts_land(current, latest, list, key, measure)
  }

  prove every key: Key {
    every measure: Measure {
      if key.subject is :roster {
        sum_of_reports(list.roster.with_silent([]), key, measure)
          == sum_of_reports(relisted(latest, list), key, measure)
      }
    }
  } by {
    same_facilities(list.roster.with_silent([]), relisted(latest, list), key, measure)
  }

  prove every key: Key {
    every measure: Measure {
      if key.place is :nation and key.subject is not :roster {
        list.sum_landing(current, key, measure) == sum_for(current, key, measure)
      }
    }
  }
}

proof fn none_is_doubled(latest: [Report], listed: Roster, list: Correction) {
  require listed.accepts(latest) and list.fits(listed)

  claim list.roster.accepts(carried(latest, list))

  prove every place: Place {
    count_from(carried(latest, list), place) <= if list.roster.lists(place) { 1 } else { 0 }
  } by {
    one_lands(latest, listed, list, place)
  }
}

proof fn one_lands(latest: [Report], listed: Roster, list: Correction, place: Place) {
  require listed.accepts(latest) and list.fits(listed)

  claim count_from(carried(latest, list), place) <= if list.roster.lists(place) { 1 } else { 0 }

  prove every report in latest {
    count_from(latest, report.facility) > 0 and listed.lists(report.facility)
  }

  if latest.first_where(report => list.destination(report.facility) == place) is some(first) {
    prove every report in latest {
      (list.destination(report.facility) == place) == (report.facility == first.facility)
    }

    prove count_from(carried(latest, list), place) == count_from(latest, first.facility)
  }
}

proof fn counts_land(
  current: [Cell],
  latest: [Report],
  list: Correction,
  key: Key,
  measure: Measure,
) {
  require adds_up_to(current, latest) and key.subject is not :roster

  claim list.sum_landing(current, key, measure)
    == sum_of_reports(relisted(latest, list), key, measure)

  spec places = current.map(cell => cell.key.place) + latest.map(report => report.facility)
  spec landing = places.filter(from => list.lands_in(from, key.place))
  spec national = Key { place: :nation, subject: key.subject }
  cells_at_facilities(current, latest, landing, national, measure)
  prove every cell in current {
    landing.has(cell.key.place) == list.lands_in(cell.key.place, key.place)
  }

  prove every report in latest {
    landing.has(report.facility) == list.lands_in(report.facility, key.place)
  }

  prove list.sum_landing(current, key, measure) == sum_at(current, landing, national, measure)
  spec landed = latest.sum(report => if list.lands_in(report.facility, key.place) {
    report.amount(key.subject, measure)
  } else {
    0
  })

  prove sum_of_reports(carried(latest, list), key, measure) == landed
  prove landed + sum_of_reports(not_from(latest, landing), national, measure)
    == sum_of_reports(latest, national, measure)
  prove sum_of_reports(carried(latest, list), key, measure)
      + sum_of_reports(not_from(latest, landing), national, measure)
    == sum_of_reports(latest, national, measure)
}

proof fn same_facilities(one: [Report], other: [Report], key: Key, measure: Measure) {
  require key.subject is :roster
    and every place: Place { count_from(one, place) == count_from(other, place) }

  claim sum_of_reports(one, key, measure) == sum_of_reports(other, key, measure)

  spec first = one.map(report => report.facility)
  spec second = other.map(report => report.facility)
  prove is_permutation(first, second)
  prove first.count(place => key.place.contains(place))
    == second.count(place => key.place.contains(place))
}

// A list that's the same as the current one leaves the reports as they are.
pub proof fn same_list_changes_nothing(latest: [Report], listed: Roster, list: Correction) {
  require listed.is_filled_by(latest) and list.fits(listed)
  require list.roster.facilities == listed.facilities

  claim every key: Key {
    every measure: Measure {
      sum_of_reports(relisted(latest, list), key, measure) == sum_of_reports(latest, key, measure)
    }
  }

  prove every report in latest { list.destination(report.facility) == report.facility }
  prove identical(carried(latest, list), latest)
  prove every place in list.roster.facilities.values() {
    listed.lists(place) and count_from(latest, place) == 1
  }

  prove relisted(latest, list).size == latest.size
  prove identical(relisted(latest, list), latest)
}

// --- Averages ---

pub proof fn listed_in_some_month(months: [List<Report>], place: Place) {
  claim (sum_over(months, Key { place, subject: :roster }, :facilities) > 0)
    == months.any(latest => is_listed(latest, place))
}

pub proof fn reported_in_some_month(months: [List<Report>], item: Name) {
  claim (sum_over(months, Key { place: :nation, subject: :item(item) }, :facilities) > 0)
    == months.any(latest => is_reported(latest, item))
}

pub proof fn counts_over_months(months: [List<Report>], key: Key) {
  claim sum_over(months, key, :used) >= 0
  claim sum_over(months, key, :facilities) == months.sum(latest => reporting(latest, key))
  claim sum_over(months, Key { ..key, subject: :roster }, :facilities)
    == sum_over(months, key, :facilities) + months.sum(latest => silent(latest, key))
  claim months.sum(latest => silent(latest, key)) >= 0
  claim months.count(
    latest => sum_of_reports(latest, Key { ..key, subject: :roster }, :facilities) > 0
  ) == months_listed(months, key.place)
  claim sum_over(months, key, :facilities) == 0 or months_listed(months, key.place) > 0

  if months.last() is some(latest) {
    counts_over_months(months[..months.size - 1], key)
    counts_of_facilities(latest, key)
    someone_counts(latest, Key { ..key, subject: :roster })
  }
}

// --- What follows from an average's formula ---

pub proof fn average_is_within(average: Average, months: [List<Report>], low: Int, high: Int) {
  require is_right_average(average, months)
  require low * average.reported <= sum_over(months, average.key, :used) <= high * average.reported

  claim fills_gaps_within(average, months, low, high)

  if average.hundredths is some(hundredths) {
    rounding_keeps_bounds(
      Int(hundredths),
      sum_over(months, average.key, :used),
      average.reported,
      average.reported + average.missing,
      months_listed(months, average.key.place),
      low,
      high,
    )
  }
}

proof fn rounding_keeps_bounds(
  hundredths: Int,
  used: Int,
  reported: Int,
  due: Int,
  months: Int,
  low: Int,
  high: Int,
) {
  require reported > 0 and due > 0 and low * reported <= used <= high * reported
  require is_rounded(hundredths, used * due, reported * months)

  claim 200 * low * due - months < 2 * hundredths * months <= 200 * high * due + months
}

pub proof fn sum_is_within(months: [List<Report>], key: Key, low: Int, high: Int) {
  require every latest in months { are_within(latest, key, low, high) }

  spec reported = months.sum(latest => reporting(latest, key))
  claim low * reported <= sum_over(months, key, :used) <= high * reported

  if months.last() is some(latest) {
    sum_is_within(months[..months.size - 1], key, low, high)
    month_is_within(latest, key, low, high)
  }
}

proof fn month_is_within(latest: [Report], key: Key, low: Int, high: Int) {
  require are_within(latest, key, low, high)

  claim low * reporting(latest, key)
    <= sum_of_reports(latest, key, :used)
    <= high * reporting(latest, key)

  if latest.size > 0 { month_is_within(latest[..latest.size - 1], key, low, high) }
}

pub proof fn listed_months_are_known(months: [List<Report>], key: Key) {
  spec missing = months.sum(latest => silent(latest, key))
  claim missing >= 0
  claim missing > 0
    or months_listed(months, key.place) == months.count(latest => reporting(latest, key) > 0)

  if months.last() is some(latest) {
    listed_months_are_known(months[..months.size - 1], key)
    counts_of_facilities(latest, key)
    someone_counts(latest, Key { ..key, subject: :roster })
  }
}

pub proof fn factor_cancels(hundredths: Int, amount: Int, divisor: Int, factor: Int) {
  require factor > 0 and is_rounded(hundredths, amount * factor, factor * divisor)

  claim is_rounded(hundredths, amount, divisor)
}
