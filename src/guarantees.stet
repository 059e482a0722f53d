// What the program promises, in terms of reports. The claims in engine.stet say that each command
// keeps to this, and lemmas.stet has the steps of the proofs. Nothing here runs.
//
// `latest` has a report for each facility on a month's list, with no counts if it sent none.
import ./answers { Question, Source, Total }
import ./averages { Average }
import ./cells { Measure, sum_for }
import ./corrections { Correction }
import ./lemmas
import ./names { Name }
import ./reports { Report, Roster, sum_of_reports }
import ./shapes { Key, Place }

// --- Totals ---

// Whether every total is right, and there's one for each listed place and item that's asked about.
pub spec fn is_the_answer(totals: [Total], question: Question, latest: [Report]) -> Bool {
  (every total in totals { is_right(total, latest) }) and every key: Key {
    is_wanted = question.selects(key.place)
      and is_listed(latest, key.place)
      and question.shows(key.subject, item => is_reported(latest, item))
    answers.lines_for(totals, key) == if is_wanted { 1 } else { 0 }
  }
}

// A total is the sum of the latest reports, and is blank just when nobody reported.
pub spec fn is_right(total: Total, latest: [Report]) -> Bool {
  total.reported == reporting(latest, total.key)
    and total.missing == silent(latest, total.key)
    and if total.used is some(used) {
      total.reported > 0 and used == sum_of_reports(latest, total.key, :used)
    } else {
      total.reported == 0
    }
}

pub spec fn reporting(latest: [Report], key: Key) -> Int {
  latest.count(report => key.place.contains(report.facility) and has_reported(report, key))
}

pub spec fn silent(latest: [Report], key: Key) -> Int {
  latest.count(report => key.place.contains(report.facility) and not has_reported(report, key))
}

pub spec fn has_reported(report: Report, key: Key) -> Bool {
  match key.subject {
    :roster => true
    :all_items => report.counts.size > 0
    :item(item) => report.counts.has(item)
  }
}

pub spec fn is_listed(latest: [Report], place: Place) -> Bool {
  latest.any(report => place.contains(report.facility))
}

pub spec fn is_reported(latest: [Report], item: Name) -> Bool {
  latest.any(report => report.counts.has(item))
}

// Whether a source has the sums of these reports, for all that its shape can tell.
pub spec fn gives_totals(source: Source, latest: [Report]) -> Bool {
  every key: Key {
    every measure: Measure {
      if source.shape.can_tell(key) {
        sum_for(source.cells, key, measure) == sum_of_reports(latest, key, measure)
      }
    }
  }
}

// --- Resubmissions ---

// The latest reports after a resubmission.
pub spec fn replaced(latest: [Report], resubmitted: [Report]) -> [Report] {
  not_from(latest, resubmitted.map(report => report.facility)) + resubmitted
}

pub spec fn not_from(all: [Report], facilities: [Place]) -> [Report] {
  all.filter(report => not facilities.has(report.facility))
}

// Whether a resubmission leaves one report for each facility that the month was sealed with.
pub spec fn keeps_the_list(latest: [Report], resubmitted: [Report]) -> Bool {
  every sealed: Roster {
    if sealed.is_filled_by(latest) { sealed.is_filled_by(replaced(latest, resubmitted)) }
  }
}

// --- Corrected lists ---

// The reports of a month that's sealed with a corrected list, and with the latest report of each
// facility that's still on it, under its new name and place.
pub spec fn relisted(latest: [Report], list: Correction) -> [Report] {
  list.roster.with_silent(carried(latest, list))
}

pub spec fn carried(latest: [Report], list: Correction) -> [Report] {
  latest.filter(report => list.destination(report.facility) is not none).map(report => Report {
    ..report,
    facility: list.destination(report.facility) else report.facility,
  })
}

// Whether the nation's `used` and `reported` are the same, for each item and for all together.
pub spec fn have_same_use(earlier: [Report], later: [Report]) -> Bool {
  every key: Key {
    every measure: Measure {
      if key.place is :nation and key.subject is not :roster {
        sum_of_reports(later, key, measure) == sum_of_reports(earlier, key, measure)
      }
    }
  }
}

pub spec fn is_one_each(latest: [Report]) -> Bool {
  any sealed: Roster { sealed.is_filled_by(latest) }
}

// --- Averages ---

// Whether every average is right, and there's one for each place and item that's asked about and is
// in any of the months. `months` has each month's latest reports.
pub spec fn are_the_averages(found: [Average], question: Question, months: [List<Report>]) -> Bool {
  (every average in found { is_right_average(average, months) }) and every key: Key {
    found.count(average => average.key == key)
      == if has_average(question, months, key) { 1 } else { 0 }
  }
}

// Each missing report counts as the mean of those that came in.
pub spec fn is_right_average(average: Average, months: [List<Report>]) -> Bool {
  average.reported == months.sum(latest => reporting(latest, average.key))
    and average.missing == months.sum(latest => silent(latest, average.key))
    and if average.hundredths is some(hundredths) {
      average.reported > 0
        and is_rounded(
          Int(hundredths),
          sum_over(months, average.key, :used) * (average.reported + average.missing),
          average.reported * months_listed(months, average.key.place),
        )
    } else {
      average.reported == 0
    }
}

pub spec fn has_average(question: Question, months: [List<Report>], key: Key) -> Bool {
  question.selects(key.place)
    and months.any(latest => is_listed(latest, key.place))
    and question.shows(key.subject, item => months.any(latest => is_reported(latest, item)))
}

pub spec fn months_listed(months: [List<Report>], place: Place) -> Int {
  months.count(latest => is_listed(latest, place))
}

// Whether `hundredths` is the nearest to `amount / divisor`, or the higher of two that are as near.
pub spec fn is_rounded(hundredths: Int, amount: Int, divisor: Int) -> Bool {
  -divisor < 2 * (hundredths * divisor - 100 * amount) <= divisor
}

pub spec fn sum_over(months: [List<Report>], key: Key, measure: Measure) -> Int {
  months.sum(latest => sum_of_reports(latest, key, measure))
}

// --- What follows from an average's formula ---

// A missing report counts for no less than the lowest that came in, and no more than the highest.
// Supplies are ordered by an average, so a gap mustn't drag it down.
pub proof fn missing_report_is_not_a_zero(
  average: Average,
  months: [List<Report>],
  low: Int,
  high: Int,
) {
  require is_right_average(average, months)
  require every latest in months { are_within(latest, average.key, low, high) }

  claim fills_gaps_within(average, months, low, high)

  lemmas.sum_is_within(months, average.key, low, high)
  lemmas.average_is_within(average, months, low, high)
}

// Whether each report that came in for a line has a count from `low` to `high`.
pub spec fn are_within(latest: [Report], key: Key, low: Int, high: Int) -> Bool {
  every report in latest {
    if key.place.contains(report.facility) and has_reported(report, key) {
      low <= report.amount(key.subject, :used) <= high
    }
  }
}

// Whether an average is what it would be if each missing report had a count from `low` to `high`.
pub spec fn fills_gaps_within(
  average: Average,
  months: [List<Report>],
  low: Int,
  high: Int,
) -> Bool {
  due = average.reported + average.missing
  listed = months_listed(months, average.key.place)
  if average.hundredths is some(hundredths) {
    200 * low * due - listed < 2 * Int(hundredths) * listed <= 200 * high * due + listed
  } else {
    true
  }
}

// With nothing missing, an average is the mean of the monthly totals that aren't blank.
pub proof fn full_average_is_the_mean(average: Average, months: [List<Report>]) {
  require is_right_average(average, months) and average.missing == 0

  spec known = months.count(latest => reporting(latest, average.key) > 0)
  claim if average.hundredths is some(hundredths) {
    is_rounded(Int(hundredths), sum_over(months, average.key, :used), known)
  }

  lemmas.listed_months_are_known(months, average.key)
  if average.hundredths is some(hundredths) {
    lemmas.factor_cancels(
      Int(hundredths),
      sum_over(months, average.key, :used),
      known,
      average.reported,
    )
  }
}
