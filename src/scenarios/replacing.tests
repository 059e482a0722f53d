// Another store that's put in this one's place while a change runs.
import file_details
import io
import sim
import server/scenarios { CommandResult, main_host, run_command, write_file }
import ./helpers/commands { failure, output, start_and_pause, totals }
import ./helpers/files { reports_in, restore, slow_down, store_files }
import ./helpers/stores { Action, with_busy_store, with_january }

// The ways to put the folder "new" in the store's place.
type Replacement = renamed | linked | copied

// Makes "new" a copy of the store, and runs these commands on it.
fn prepare_replacement(how: Replacement, commands: [Text]) {
  for name, contents in store_files() { write_file("new/{name}", contents) }
  for command in commands { _ = output("new {command}") }
  if how is :linked {
    main_host().run_function(() => {
      io.rename("db", "old")
      file_details.make_symlink("old", "db")
    })
  }
}

// Returns the folder that then has the new store.
fn Replacement.carry_out(self) -> Text {
  match self {
    :renamed => main_host().run_function(() => {
      io.rename("db", "old")
      io.rename("new", "db")
    })
    :linked => main_host().run_function(() => {
      io.remove("db")
      file_details.make_symlink("new", "db")
    })
    :copied => restore(store_files("new"), :whole_backup)
  }

  if self is :linked { "new" } else { "db" }
}

fn store_replaced() -> CommandResult {
  failure(3, "the store was replaced while this command ran, so run it again")
}

const new_february = "seal 2026-02 --facilities facilities.csv january.csv"

test "a store that's put in place during a resubmission keeps its February" with scenarios {
  how = each(Replacement.all)
  with_busy_store(() => {
    prepare_replacement(how, [new_february])
    slow_down("db/2026-01.1.batch")
    change = start_and_pause(Action.resubmit.command)
    _ = how.carry_out()
    slow_down(none)
    exit_code = change.wait_for_exit(5s)
    expect totals("2026-02") == ["2026-02,27,3,2"]
    expect exit_code == 3 and change.stderr() == store_replaced().stderr
  })
}

// The new store has a month, and a resubmission, that the old one lacks.
const new_reports: List<Text> = [
  "seal 2025-12 --facilities facilities.csv january.csv",
  "resubmit 2026-01 later.csv",
]

test "a change that's still reading leaves whatever takes the store's place as it is"
    with scenarios {
  action = each(Action.resubmit, :merge, :relist)
  how = each(Replacement.all)
  difference = each(
    new_reports,
    ["merge 2026-01"],
    ["unseal 2026-01 --discard-reports"],
    ["summarize --allowance 0"],
  )

  with_busy_store(() => {
    prepare_replacement(how, difference)
    expected = store_files("new")
    slow_down("db/2026-01.1.batch")
    change = start_and_pause(action.command)
    folder = how.carry_out()
    slow_down(none)
    expect change.wait_for_exit(5s) == 3 and change.stderr() == store_replaced().stderr
    files = store_files(folder)
    expect expected.all((name, contents) => files.get(name) == contents)
  })
}

test "a copy that has yet to reach the catalog stops a change too" with scenarios {
  with_busy_store(() => {
    prepare_replacement(:copied, new_reports)
    slow_down("db/2026-01.1.batch")
    change = start_and_pause(Action.merge.command)
    name = each("2025-12.1.batch", "2026-01.3.patch")
    write_file("db/{name}", store_files("new")[name])
    before = store_files()
    slow_down(none)
    expect change.wait_for_exit(5s) == 3 and change.stderr() == store_replaced().stderr
    expect store_files() == before
  })
}

// Runs a command, and replaces the store just before one of its file operations. Returns the folder
// that has the new store, unless the command ended first.
fn replace_during(command: Str, step: Int, how: Replacement) -> (CommandResult, Text?) {
  sim.pause_at_file_operation(step, 1m, () => run_command(command), _ => how.carry_out())
}

// No change in these tests has this many file operations. It has begun once it has made the first.
const most_operations = 150

test "whenever the folder is swapped, the new one is untouched and the old one is whole"
    with scenarios {
  set_time_limit(120s)
  action = each(Action.seal, :resubmit, :merge, :unseal)
  how = each(Replacement.renamed, :linked)
  step = each(2..=most_operations)
  with_busy_store(has_summaries: false, () => {
    prepare_replacement(how, new_reports)
    (before, expected) = (output("db status"), store_files("new"))
    (outcome, replaced) = replace_during(action.command, step, how)
    folder = replaced else return
    expect step < most_operations and store_files(folder) == expected

    status = output("old status")
    expect outcome == store_replaced() or (outcome.exit_code == 0 and status != before)
    _ = output(action.command.replace("db ", "old "))
    expect status == before or status == output("old status")
  })
}

test "whenever a copy is made over the folder, the reports that it brings stay" with scenarios {
  set_time_limit(120s)
  action = each(Action.seal, :resubmit, :merge, :unseal)
  step = each(1..=most_operations)
  with_busy_store(has_summaries: false, () => {
    prepare_replacement(:copied, new_reports)
    brought = reports_in(store_files("new")).difference(reports_in(store_files()))
    (outcome, replaced) = replace_during(action.command, step, :copied)
    if replaced is none { return }
    expect step < most_operations
    expect outcome == store_replaced() or outcome.exit_code == 0

    // If the change's turn came after the copy, it's made to the new store.
    files = store_files()
    _ = output("new{action.command.trim_prefix("db")}")
    if outcome.exit_code == 0 and files["catalog"] == store_files("new")["catalog"] {
      expect reports_in(files) == reports_in(store_files("new"))
    } else {
      expect reports_in(files).has_all(brought)
    }
  })
}

test "whenever a store is put in an empty folder's place, init leaves it alone" with scenarios {
  how = each(Replacement.all)
  step = each(1..=30)
  with_january(() => {
    restored = store_files()
    for name, contents in restored { write_file("new/{name}", contents) }
    main_host().run_function(() => {
      io.remove_tree("db")
      io.make_folders("db")
    })

    prepare_replacement(how, [])
    folder = replace_during("db init --allowance 1K", step, how).1 else return
    expect step < 30 and store_files(folder) == restored
  })
}
