// These tests run the real main on a simulated machine.
import file_details
import sim
import server/scenarios { CommandResult, main_host, read_file_bytes, run_command, write_file }
import ./scenarios/helpers/commands { failure, list_header, output, send, start_and_pause, totals }
import ./scenarios/helpers/files { reports_in, restore, slow_down, store_files }
import ./scenarios/helpers/stores { Action, january, with_busy_store, with_january, with_store }

// Runs a scene on a machine that has the program and these files.
pub fn with_machine(files: [(Str, [u8])], scene: fn()) {
  scenarios.run(main, autostart: false, files: files, scene)
}

test "an option that takes one value can't be given two" with scenarios {
  (command, option, first, second) = each(
    ("db seal 2026-02", "--facilities", "facilities.csv", "west.csv"),
    ("db total 2026-01", "--region", "North", "South"),
    ("db total 2026-01", "--district", "Hill", "Lake"),
    ("db total 2026-01", "--facility", "Ash", "Birch"),
    ("db total 2026-01", "--item", "gloves", "masks"),
    ("db summarize", "--allowance", "1M", "0"),
    ("new init", "--allowance", "1M", "0"),
  )

  with_january(() => {
    write_file("west.csv", "{list_header}\nWest,Dune,Fir")
    status = output("db status")
    expect run_command("{command} {option} {first} {option} {second}")
      == failure(2, "{option} was given twice (see --help)")
    expect output("db status") == status
  })
}

test "a change leaves other people's files in the folder alone" with scenarios {
  with_january(() => {
    write_file("db/notes.txt", "mine")
    _ = output("db merge 2026-01")
    expect read_file_bytes("db/notes.txt") == "mine".bytes
  })
}

test "a district's file in the folder is still there after it's been resubmitted" with scenarios {
  with_january(() => {
    write_file("db/hill.patch", january)
    _ = output("db resubmit 2026-01 db/hill.patch")
    expect read_file_bytes("db/hill.patch") == january.bytes
  })
}

test "an allowance has to be a size" with scenarios {
  with_store(() => {
    expect output("db summarize --allowance 64P") == "0 summaries in 0 of {1 << 56} bytes\n"
    expect run_command("db summarize --allowance={each("-1", "lots", "0.5", "65P")}")
      == failure(1, "the allowance has to be a size from 0 to 64P, such as 4096, 500K or 20M")
  })
}

// The store's names are a month, a revision and an ending. These have one part or more that isn't.
fn look_alike_names() -> List<Text> {
  var names = List<Text>()
  for month in ["2026-01", "copy of 2026-01", "2026-1", "2026-13", ""] {
    for revision in [".1", "", ".01", ".0", ".+1", ".old", ".1.1"] {
      for ending in [
        ".batch", ".patch", ".district.summary", ".summary", ".hill.summary", ".district.patch",
        ".facility-item.summary", ".batch.bak", ".BATCH", ".pending", ".district.summary.pending",
        ".batch.pending.pending",
      ] {
        names.push("{month}{revision}{ending}")
      }
    }
  }

  own = ["2026-01.1.batch", "2026-01.1.patch", "2026-01.1.district.summary"]
  names.filter(name => not own.has(name))
}

test "no command touches a file or a folder that only looks like the store's" with scenarios {
  action = each(Action.all)
  inside = each("", "/kept")
  with_busy_store(() => {
    paths = look_alike_names().map(name => "db/{name}{inside}")
    for path in paths { write_file(path, "mine") }
    _ = output(action.command)
    expect paths.first_where(path => read_file_bytes(path) != "mine".bytes) is none
  })
}

test "an empty file with the next report's name doesn't take its place" with scenarios {
  with_january(() => {
    write_file("db/2026-01.2.patch", "")
    _ = send("2026-01", "Elm,gloves,5")
    expect totals("2026-01") == ["2026-01,32,4,1"]
  })
}

test "a question is answered in a read-only store" with scenarios {
  with_january(() => {
    before = store_files()
    main_host().run_function(() => {
      for name in io.list_names("db") { file_details.chmod("db/{name}", 0o555) }
      file_details.chmod("db", 0o555)
    })

    outcome = run_command("db total 2026-01")
    expect outcome.exit_code == 0 and outcome.stdout.ends_with("2026-01,27,3,2\n")
    expect outcome.stderr.contains("this question wasn't counted") and store_files() == before
  })
}

// The ways to put the folder "new" in the store's place.
type Replacement = renamed | linked | copied

// Makes "new" a copy of the store, and runs these commands on it.
fn prepare_replacement(how: Replacement, commands: [Text]) {
  for name, contents in store_files() { write_file("new/{name}", contents) }
  for command in commands { _ = output("new {command}") }
  if how is :linked {
    main_host().run_function(() => {
      io.rename("db", "old")
      file_details.make_symlink("old", "db")
    })
  }
}

// Returns the folder that then has the new store.
fn Replacement.carry_out(self) -> Text {
  match self {
    :renamed => main_host().run_function(() => {
      io.rename("db", "old")
      io.rename("new", "db")
    })
    :linked => main_host().run_function(() => {
      io.remove("db")
      file_details.make_symlink("new", "db")
    })
    :copied => restore(store_files("new"), :whole_backup)
  }

  if self is :linked { "new" } else { "db" }
}

fn store_replaced() -> CommandResult {
  failure(3, "the store was replaced while this command ran, so run it again")
}

const new_february = "seal 2026-02 --facilities facilities.csv january.csv"

test "a store that's put in place during a resubmission keeps its February" with scenarios {
  how = each(Replacement.all)
  with_busy_store(() => {
    prepare_replacement(how, [new_february])
    slow_down("db/2026-01.1.batch")
    change = start_and_pause(Action.resubmit.command)
    _ = how.carry_out()
    slow_down(none)
    exit_code = change.wait_for_exit(5s)
    expect totals("2026-02") == ["2026-02,27,3,2"]
    expect exit_code == 3 and change.stderr() == store_replaced().stderr
  })
}

// The new store has a month, and a resubmission, that the old one lacks.
const new_reports: List<Text> = [
  "seal 2025-12 --facilities facilities.csv january.csv",
  "resubmit 2026-01 later.csv",
]

test "a change that's still reading leaves whatever takes the store's place as it is"
    with scenarios {
  action = each(Action.resubmit, :merge, :relist)
  how = each(Replacement.all)
  difference = each(
    new_reports,
    ["merge 2026-01"],
    ["unseal 2026-01 --discard-reports"],
    ["summarize --allowance 0"],
  )

  with_busy_store(() => {
    prepare_replacement(how, difference)
    expected = store_files("new")
    slow_down("db/2026-01.1.batch")
    change = start_and_pause(action.command)
    folder = how.carry_out()
    slow_down(none)
    expect change.wait_for_exit(5s) == 3 and change.stderr() == store_replaced().stderr
    files = store_files(folder)
    expect expected.all((name, contents) => files.get(name) == contents)
  })
}

test "a copy that has yet to reach the catalog stops a change too" with scenarios {
  with_busy_store(() => {
    prepare_replacement(:copied, new_reports)
    slow_down("db/2026-01.1.batch")
    change = start_and_pause(Action.merge.command)
    name = each("2025-12.1.batch", "2026-01.3.patch")
    write_file("db/{name}", store_files("new")[name])
    before = store_files()
    slow_down(none)
    expect change.wait_for_exit(5s) == 3 and change.stderr() == store_replaced().stderr
    expect store_files() == before
  })
}

// Runs a command, and replaces the store just before one of its file operations. Returns the folder
// that has the new store, unless the command ended first.
fn replace_during(command: Str, step: Int, how: Replacement) -> (CommandResult, Text?) {
  sim.pause_at_file_operation(step, 1m, () => run_command(command), _ => how.carry_out())
}

// No change in these tests has this many file operations. It has begun once it has made the first.
const most_operations = 150

test "whenever the folder is swapped, the new one is untouched and the old one is whole"
    with scenarios {
  set_time_limit(120s)
  action = each(Action.seal, :resubmit, :merge, :unseal)
  how = each(Replacement.renamed, :linked)
  step = each(2..=most_operations)
  with_busy_store(has_summaries: false, () => {
    prepare_replacement(how, new_reports)
    (before, expected) = (output("db status"), store_files("new"))
    (outcome, replaced) = replace_during(action.command, step, how)
    folder = replaced else return
    expect step < most_operations and store_files(folder) == expected

    status = output("old status")
    expect outcome == store_replaced() or (outcome.exit_code == 0 and status != before)
    _ = output(action.command.replace("db ", "old "))
    expect status == before or status == output("old status")
  })
}

test "whenever a copy is made over the folder, the reports that it brings stay" with scenarios {
  set_time_limit(120s)
  action = each(Action.seal, :resubmit, :merge, :unseal)
  step = each(1..=most_operations)
  with_busy_store(has_summaries: false, () => {
    prepare_replacement(:copied, new_reports)
    brought = reports_in(store_files("new")).difference(reports_in(store_files()))
    (outcome, replaced) = replace_during(action.command, step, :copied)
    if replaced is none { return }
    expect step < most_operations
    expect outcome == store_replaced() or outcome.exit_code == 0

    // If the change's turn came after the copy, it's made to the new store.
    files = store_files()
    _ = output("new{action.command.trim_prefix("db")}")
    if outcome.exit_code == 0 and files["catalog"] == store_files("new")["catalog"] {
      expect reports_in(files) == reports_in(store_files("new"))
    } else {
      expect reports_in(files).has_all(brought)
    }
  })
}

test "whenever a store is put in an empty folder's place, init leaves it alone" with scenarios {
  how = each(Replacement.all)
  step = each(1..=30)
  with_january(() => {
    restored = store_files()
    for name, contents in restored { write_file("new/{name}", contents) }
    main_host().run_function(() => {
      io.remove_tree("db")
      io.make_folders("db")
    })

    prepare_replacement(how, [])
    folder = replace_during("db init --allowance 1K", step, how).1 else return
    expect step < 30 and store_files(folder) == restored
  })
}

test "a change is saved on a disk that can't sync folders" with scenarios {
  with_january(() => {
    main_host().edit_disk(disk => { disk.can_sync_folders = false })
    _ = send("2026-01", "Elm,gloves,5")
    _ = output("db merge 2026-01")
    expect totals("2026-01") == ["2026-01,32,4,1"]
  })
}

test "a file that's a link to another in the store is read" with scenarios {
  name = each("catalog", "2026-01.1.batch")
  with_january(() => {
    main_host().run_function(() => {
      io.rename("db/{name}", "db/kept")
      file_details.make_symlink("kept", "db/{name}")
    })

    expect totals("2026-01") == ["2026-01,27,3,2"]
  })
}
