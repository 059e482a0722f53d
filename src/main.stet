// The command line: reads the files that it names, calls the engine, and words the outcome.
import cli
import io
import settings
import system
import time { YearMonth }
import unicode
import ./answers { Breakdown, Question }
import ./catalog { Catalog }
import ./engine { Upload }
import ./names { Names }
import ./output { AnswerTable }
import ./store
import ./store/homes { Home }

// Keeps sealed monthly reports of supplies used in the folder STORE, and answers totals from them.
data Options { store: cli.File, command: Command }

type Command =
  | init(Init)  // make an empty store
  | seal(month: YearMonth, reports: List<cli.File>, Seal)  // store a month's reports
  | resubmit(month: YearMonth, reports: Files)  // replace reports in a sealed month
  | merge(month: YearMonth)  // fold a month's resubmissions into its batch
  | relist(month: YearMonth, Relist)  // correct a sealed month's list of facilities
  | unseal(month: YearMonth, Unseal)  // remove a month
  | total(month: YearMonth, last_month: YearMonth?, Ask)  // print totals as CSV
  | summarize(Summarize)  // choose and build summaries for the questions asked so far
  | status  // list the store's files

type Files = List<cli.File> where it.size > 0

data Init {
  allowance: Text,  // the space for summaries, such as 4096, 500K or 20M
}

data Summarize {
  allowance: Text?,  // change the space for summaries
}

data Seal {
  facilities: cli.File,  // who should report: a CSV of region, district and facility
}

data Relist {
  facilities: cli.File,  // the whole corrected list, with any old names in a column called formerly
}

data Unseal {
  discard_reports: Bool,  // remove it even if it has reports, or its files are damaged
}

data Ask {
  by: List<Breakdown>,  // give a total for each of these
  region: Text?,        // only this region
  district: Text?,      // only this district
  facility: Text?,      // only this facility
  item: Text?,          // only this item
  average: Bool,        // give the average monthly use over the range, and not each month's total
  explain: Bool,        // say on standard error which files were read
}

Options is cli.Cli { store as "STORE", command as "COMMAND" }
Init is cli.Cli { allowance as "--allowance SIZE" }
Summarize is cli.Cli { allowance as "--allowance SIZE" }
Seal is cli.Cli { facilities as "--facilities FILE" }
Relist is cli.Cli { facilities as "--facilities FILE" }
Unseal is cli.Cli
Ask is cli.Cli { by as "--by" }

// Each of these has a claim about what it commits. A new command that changes a store needs one
// too.
claim never uses store.Store.commit except [
  engine.seal,
  engine.resubmit,
  engine.merge,
  engine.relist,
  engine.unseal,
  engine.summarize,
]

// A path can come to lead to another store, so files are only changed through an open folder. The
// count of questions is the one exception, and `record_question` says why.
claim never uses io.save
claim never uses io.remove
claim never uses io.rename
claim never uses io.update except [store.Store.record_question]

const refused = 1
const storage_failed = 3

fn main() -> u8 {
  options = cli.read<Options>("presum", reject_repeats: true) catch e { return cli.report(e) }
  text = run(Home.new(options.store.path()), options.command) catch failure {
    (exit_code, message) = match failure {
      BadInput(input) => (refused, input.message)
      engine.Refusal(refusal) => (refused, refusal_text(refusal))
      engine.SavedButUnfinished(unfinished) => (
        storage_failed,
        "the change was saved, but not its summaries: {problem_text(unfinished.problem)}",
      )
      store.Problem(problem) => (storage_failed, problem_text(problem))
      io.Error(e) => (storage_failed, problem_text(:disk(e)))
    }

    return io.report(u8(exit_code), "presum: {system.unquoted_line(message)}")
  }

  Console.print(text.trim_end())
  0
}

// Returns what to print.
fn run(home: Home, command: Command) -> Text {
  carry_out(home, command) catch failure {
    // A command can fail before it opens the store, and being in the wrong one matters more.
    if failure is not store.Problem(:replaced) { store.refuse_other_store(home) }
    fail failure
  }
}

fn carry_out(home: Home, command: Command) -> Text {
  match command {
    :init(init) => {
      store.create(home, Catalog.new(read_size(init.allowance)))
      "made an empty store"
    }
    :seal(month, files, seal) => {
      sealed = engine.seal(home, month, read_upload(seal.facilities), files.map(read_upload))
      "sealed {month}: {sealed.reported} of {sealed.facilities} facilities reported"
    }
    :resubmit(month, files) => {
      done = engine.resubmit(home, month, files.map(read_upload))
      "{month}: {done.reports.with_noun("report", "reports")} received, {done.changed} changed"
    }
    :merge(month) => {
      "{month}: merged {engine.merge(home, month).with_noun("file", "files")} of differences"
    }
    :relist(month, relist) => {
      done = engine.relist(home, month, read_upload(relist.facilities))
      "{month}: {done.added} added, {done.removed} removed, {done.moved} moved, {done.renamed} renamed"
    }
    :unseal(month, unseal) => {
      was_sealed = engine.unseal(home, month, unseal.discard_reports)
      if was_sealed { "removed {month}" } else { "{month} was already removed" }
    }
    :total(first, last, ask) => total(home, first, last else first, ask)
    :summarize(options) => {
      allowance: Size? = if options.allowance is some(text) { read_size(text) } else { none }
      output.space_text(engine.summarize(home, allowance))
    }
    :status => {
      opened = store.open_to_read(home)
      output.status_text(opened.catalog, opened.questions())
    }
  }
}

fn total(home: Home, first: YearMonth, last: YearMonth, ask: Ask) -> Text {
  if last < first { fail BadInput { message: "{last} is before {first}" } }
  var names = Names.new()
  question = Question {
    by: ask.by,
    region: ask.region.map(text => names.intern(unicode.trim(text))),
    district: ask.district.map(text => names.intern(unicode.trim(text))),
    facility: ask.facility.map(text => names.intern(unicode.trim(text))),
    item: ask.item.map(text => names.intern(unicode.trim(text))),
  }

  months = first.through(last)
  var notes = List<engine.Note>()
  text = if ask.average {
    var answer = AnswerTable.for_averages(question.shape())
    (from, to) = ("{first}", "{last}")
    averages = engine.average(home, months, question, edit names, edit notes)
    for found in averages { answer.add_average(from, to, found, names) }
    answer.take_text()
  } else {
    var answer = AnswerTable.for_totals(question.shape())
    engine.total(home, months, question, edit names, edit notes, (month, found, known) => {
      answer.add_total(month, found, known)
    })

    answer.take_text()
  }

  log_notes(notes, ask.explain)
  text
}

fn log_notes(notes: [engine.Note], explain: Bool) {
  for note in notes {
    if explain or note is not :used_files(_, _) {
      Log.line("presum: {system.unquoted_line(note_text(note))}")
    }
  }
}

data BadInput { message: Text }

fn read_size(text: Str) -> Size {
  if settings.SizeBase.binary.parse_size(text) is some(bytes) and Size.of(bytes) is some(size) {
    return size
  }

  fail BadInput {
    message: "the allowance has to be a size from 0 to 64P, such as 4096, 500K or 20M",
  }
}

fn read_upload(file: cli.File) -> Upload {
  text = io.read_text(file.path()) catch e { fail BadInput { message: e.unquoted() } }
  Upload { name: file.text(), text }
}

fn refusal_text(refusal: engine.Refusal) -> Text {
  match refusal {
    :bad_upload(name, mistake) => "{name}, line {mistake.line}: {mistake.message}"
    :already_sealed(month) => "{month} is already sealed. Use resubmit to change its reports"
    :not_sealed(month) => "{month} hasn't been sealed"
    :no_such_place => "no facility was listed in that place at that time"
    :would_lose_reports(facilities) =>
      "the list leaves out facilities that have reported: {facilities.join(", ")}. "
        + "Withdraw their reports first"
    :has_reports(month, turnout) =>
      "{month} has reports from {turnout.reported} of {turnout.facilities} facilities"
  }
}

fn note_text(note: engine.Note) -> Text {
  match note {
    :used_files(base, patches) =>
      "read " + ([base] + patches).map(file => "{file.name} ({file.size} bytes)").join(", ")
    :summary_skipped(problem) => "{problem_text(problem)}. Run summarize to build it again"
    :question_not_counted(problem) => "this question wasn't counted: {problem_text(problem)}"
  }
}

fn problem_text(problem: store.Problem) -> Text {
  match problem {
    :not_a_store => "that folder isn't a store. Make one with init"
    :not_empty => "a store needs an empty folder"
    :damaged(name) => "the store's file {name} is damaged or missing"
    :damaged_questions => "the store's file of questions is damaged. Remove it to count afresh"
    :older_catalog(later) => "the catalog is older than the reports in {later.join(", ")}. "
      + "Put the right catalog back, or move those files out to accept the older state"
    :replaced => "the store was replaced while this command ran, so run it again"
    :disk(e) => e.unquoted()
    :in_doubt(e) => "the change may or may not have been saved, so run it again: {e.unquoted()}"
  }
}
