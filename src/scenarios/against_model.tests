// Runs of commands whose outcomes are compared with those of the plain model.
import server/scenarios { CommandResult, run_command, write_file }
import ../model { Amendment, Column, Items, Ministry, Query, Rows, SampleMonth }
import ./helpers/commands {
  failure, list_if_new, no_such_place, output, question_counts, send, sending, totals, would_lose,
}
import ./helpers/files { store_files, summary_bytes_on_disk }
import ./helpers/stores { with_store }

// Sends these reports to the program and to the model.
pub fn report(edit ministry: Ministry, month: SampleMonth, rows: Rows) {
  list = list_if_new(month, is_sealed: ministry.latest.has(month))
  _ = send(month.text, model.report_rows(ministry.list(month), rows), seal_with: list)
  ministry.receive(month, rows)
}

// Corrects a month's list, and expects the model's outcome.
fn relist(edit ministry: Ministry, month: SampleMonth, amendments: [Amendment]) {
  entries = model.amended(ministry.list(month), amendments)
  write_file("right.csv", model.entries_csv(entries))
  before = store_files()
  outcome = run_command("db relist {month.text} --facilities right.csv")
  if outcome.exit_code != 0 { expect store_files() == before }
  if not ministry.latest.has(month) {
    expect outcome == failure(1, "{month.text} hasn't been sealed")
    return
  }

  match ministry.relist(month, entries) {
    :changed(counts) => expect outcome
      == CommandResult { exit_code: 0, stdout: "{month.text}: {counts}\n" }
    :empty => expect outcome == failure(1, "right.csv, line 1: it lists no facilities")
    :would_lose(titles) => expect outcome == would_lose(titles.join(", "))
    :bad_rows(positions) => expect outcome.exit_code == 1 and positions.any(at => {
      (former, title) = (entries[at].formerly?.title() else "", entries[at].clinic.title())
      outcome.stderr.starts_with(
        "presum: right.csv, line {at + 2}: {former} can't be renamed {title}"
      )
    })
  }
}

fn unseal(edit ministry: Ministry, month: SampleMonth, discard: Bool) {
  outcome = run_command("db unseal {month.text}{if discard { " --discard-reports" } else { "" }}")
  expected = match ministry.unseal(month, discard) {
    :removed => CommandResult { exit_code: 0, stdout: "removed {month.text}\n" }
    :already_removed => CommandResult { exit_code: 0, stdout: "{month.text} was already removed\n" }
    :never_sealed => failure(1, "{month.text} hasn't been sealed")
    :has_reports(reported, listed) =>
      failure(1, "{month.text} has reports from {reported} of {listed} facilities")
  }

  expect outcome == expected
}

// Asks the program about some months in a row, and expects the model's totals and averages.
pub fn ask(edit ministry: Ministry, months: [SampleMonth], query: Query) {
  last = if months.size > 1 { " {months[months.size - 1].text}" } else { "" }
  question = "{months[0].text}{last}{query.arguments()}"
  expect_answer(question, ministry.ask(months, query))
  expect_answer("{question} --average", ministry.ask_average(months, query))
}

fn expect_answer(question: Str, expected: model.Answer) {
  match expected {
    :lines(lines) => expect totals(question) == lines
    :no_such_place => expect run_command("db total {question}") == no_such_place()
    :not_sealed(month) =>
      expect run_command("db total {question}") == failure(1, "{month.text} hasn't been sealed")
  }
}

type Step =
  | send(SampleMonth, Rows)                  // This seals the month, or resubmits if it's sealed.
  | send_with_a_stranger(SampleMonth, Rows)  // One facility is only on other months' lists.
  | merge(SampleMonth)
  | relist(SampleMonth, Amendments)
  | unseal(SampleMonth, discard: Bool)
  | ask(SampleMonth, Query)
  | ask_range(SampleMonth, SampleMonth, Query)
  | summarize(allowance: u8)

type Amendments = List<Amendment> where it.size <= 3
type Steps = List<Step> where it.size <= 12

// The questions in `usual` are asked after every step, so that summaries get built and then used.
// Until a step seals December, there's a gap between the sealed months.
test "totals and counts of questions match a plain model, and summaries keep to the allowance" (
  first: [Rows; 3],
  usual: [Query; 3],
  steps: Steps,
) with scenarios {
  set_time_limit(120s)
  opening: List<Step> = [
    :send(:january, first[0]),
    :summarize(255),
    :send(:february, first[1]),
    :send(:november, first[2]),
  ]

  with_store(() => {
    var ministry = Ministry {}, allowance = 1024
    for step in opening + steps {
      match step {
        :send(month, rows) => report(edit ministry, month, rows)
        :send_with_a_stranger(month, rows) => {
          stranger = ministry.unlisted(month)
          reports = "{model.report_rows(ministry.list(month), rows)}{stranger},gloves,1"
          list = list_if_new(month, is_sealed: ministry.latest.has(month))
          problem = "facility {stranger} isn't on this month's list"
          expect run_command(sending(month.text, reports, seal_with: list))
            == failure(1, "sent.csv, line {reports.lines().size + 1}: {problem}")
        }
        :merge(month) => if ministry.latest.has(month) { _ = output("db merge {month.text}") }
        :relist(month, amendments) => relist(edit ministry, month, amendments)
        :unseal(month, discard) => unseal(edit ministry, month, discard)
        :ask(month, query) => ask(edit ministry, [month], query)
        :ask_range(one, other, query) => {
          months = if Int(one) <= Int(other) { one.through(other) } else { other.through(one) }
          ask(edit ministry, months, query)
        }
        :summarize(size) => {
          allowance = 4 * Int(size)
          _ = output("db summarize --allowance {allowance}")
        }
      }

      expect summary_bytes_on_disk() <= allowance
      for months in SampleMonth.all.split_where(month => not ministry.latest.has(month)) {
        if months.is_empty() { continue }
        for query in usual { ask(edit ministry, months, query) }
      }

      expect question_counts() == ministry.question_counts()
    }
  })
}

test "every combination of picks matches the model over a range, from batches and from summaries"
    with scenarios {
  set_time_limit(120s)
  by = each(Set<Column>(), Set.of([Column.district]), Set.of([Column.facility, :region]))
  items = each(Items.together, :separately, :only(:masks))
  rows: Rows = Map.of_pairs([
    ((:ash, :gloves), :few),
    ((:ash, :masks), :zero),
    ((:birch, :masks), :many),
    ((:elm, :gloves), :most),
    ((:ash_moved, :soap), :few),
    ((:fir, :masks), :few),
  ])

  with_store(() => {
    var ministry = Ministry {}
    for month in SampleMonth.all { report(edit ministry, month, rows) }
    report(edit ministry, :december, Map.of_pairs([((:birch, :soap), :zero)]))
    for allowance in ["0", "1M"] {
      _ = output("db summarize --allowance {allowance}")
      for picks in model.every_choice_of_picks([:ash, :date, :fir]) {
        ask(edit ministry, SampleMonth.all, Query { by, picks, items })
      }
    }

    expect question_counts() == ministry.question_counts()
  })
}

// Each line of the nation's totals by item, without the number of facilities that are missing.
fn national_use() -> List<Text> {
  (totals("2026-01") + totals("2026-01 --by item")).map(line => copy line.cut_last(',').0)
}

type Rounds = List<(Rows, Amendments)> where it.size <= 6

test "a relisted month is as if it had been sealed so, and the nation's use is the same" (
  first: Rows,
  rounds: Rounds,
) with scenarios {
  set_time_limit(120s)
  with_store(() => {
    var ministry = Ministry {}
    report(edit ministry, :january, first)
    for (rows, amendments) in rounds {
      report(edit ministry, :january, rows)
      used = national_use()
      relist(edit ministry, :january, amendments)
      expect national_use() == used
      relist(edit ministry, :january, [])

      // A month can only be sealed again with just the list and the reports that it holds.
      list = ministry.list(:january)
      latest = model.report_rows(list, ministry.latest[:january])
      _ = send("2026-01", latest, seal_with: model.facilities_csv(list))
    }
  })
}
