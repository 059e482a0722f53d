// The command line: reads the files that it names, calls the engine, and words the outcome.
import cli
import io
import system
import time { YearMonth }
import ./catalog { Catalog }
import ./engine { Upload }
import ./store

// Keeps sealed monthly reports of supplies used in the folder STORE, and answers totals from them.
data Options { store: cli.File, command: Command }

type Command =
  | init                                                   // make an empty store
  | seal(month: YearMonth, reports: List<cli.File>, Seal)  // store a month's reports
  | status                                                 // list the store's files

data Seal {
  facilities: cli.File,  // who should report: a CSV of region, district and facility
}

Options is cli.Cli { store as "STORE", command as "COMMAND" }
Seal is cli.Cli { facilities as "--facilities FILE" }

const refused = 1
const storage_failed = 3

fn main() -> u8 {
  options = cli.read<Options>("presum") catch e { return cli.report(e) }
  output = run(options.store.path(), options.command) catch failure {
    (exit_code, message) = match failure {
      Unreadable(upload) => (refused, upload.message)
      engine.Refusal(refusal) => (refused, refusal_text(refusal))
      store.Problem(problem) => (storage_failed, problem_text(options.store.text(), problem))
      io.Error(e) => (storage_failed, e.unquoted())
    }

    return io.report(u8(exit_code), "presum: {system.unquoted_line(message)}")
  }

  Console.print(output.trim_end())
  0
}

// Returns what to print.
fn run(folder: Path, command: Command) -> Text {
  match command {
    :init => {
      store.create(folder, Catalog {})
      "made an empty store"
    }
    :seal(month, files, seal) => {
      sealed = engine.seal(folder, month, read_upload(seal.facilities), files.map(read_upload))
      "sealed {month}: {sealed.reported} of {sealed.facilities} facilities reported"
    }
    :status => status_text(store.open_to_read(folder).catalog)
  }
}

data Unreadable { message: Text }

fn read_upload(file: cli.File) -> Upload {
  text = io.read_text(file.path()) catch e { fail Unreadable { message: e.unquoted() } }
  Upload { name: file.text(), text }
}

fn status_text(saved: Catalog) -> Text {
  var text = ""
  for month in saved.months.keys().sorted() {
    text.add("{month} batch: {saved.months[month].batch.size} bytes\n")
  }

  text
}

fn refusal_text(refusal: engine.Refusal) -> Text {
  match refusal {
    :bad_upload(name, mistake) => "{name}, line {mistake.line}: {mistake.message}"
    :already_sealed(month) => "{month} is already sealed, with other reports"
  }
}

fn problem_text(folder: Str, problem: store.Problem) -> Text {
  match problem {
    :not_a_store => "{folder} isn't a store. Make one with init"
    :not_empty => "{folder} isn't empty"
    :damaged(name) => "{folder}/{name} is damaged or missing"
  }
}
