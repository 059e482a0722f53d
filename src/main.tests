// These tests run the real main on a simulated machine.
import file_details
import sim
import tasks
import server/scenarios {
  CommandResult, check_all_or_nothing, check_concurrent, main_host, read_file_bytes, run_command,
  start_command, write_file,
}
import ./scenarios/helpers/commands {
  every_report, failure, is_sealed, list_header, output, send, sending, start_and_pause, totals,
  write_reports,
}
import ./scenarios/helpers/files {
  Harm, file_size, flip_a_bit, move_out, reports_in, restore, slow_down, store_files,
  summary_bytes_on_disk,
}
import ./scenarios/helpers/stores {
  Action, discard_january, january, seal_january, with_busy_store, with_january, with_store,
  with_summaries,
}

// Runs a scene on a machine that has the program and these files.
pub fn with_machine(files: [(Str, [u8])], scene: fn()) {
  scenarios.run(main, autostart: false, files: files, scene)
}

test "an option that takes one value can't be given two" with scenarios {
  (command, option, first, second) = each(
    ("db seal 2026-02", "--facilities", "facilities.csv", "west.csv"),
    ("db total 2026-01", "--region", "North", "South"),
    ("db total 2026-01", "--district", "Hill", "Lake"),
    ("db total 2026-01", "--facility", "Ash", "Birch"),
    ("db total 2026-01", "--item", "gloves", "masks"),
    ("db summarize", "--allowance", "1M", "0"),
    ("new init", "--allowance", "1M", "0"),
  )

  with_january(() => {
    write_file("west.csv", "{list_header}\nWest,Dune,Fir")
    status = output("db status")
    expect run_command("{command} {option} {first} {option} {second}")
      == failure(2, "{option} was given twice (see --help)")
    expect output("db status") == status
  })
}

test "a change leaves other people's files in the folder alone" with scenarios {
  with_january(() => {
    write_file("db/notes.txt", "mine")
    _ = output("db merge 2026-01")
    expect read_file_bytes("db/notes.txt") == "mine".bytes
  })
}

test "a district's file in the folder is still there after it's been resubmitted" with scenarios {
  with_january(() => {
    write_file("db/hill.patch", january)
    _ = output("db resubmit 2026-01 db/hill.patch")
    expect read_file_bytes("db/hill.patch") == january.bytes
  })
}

test "an allowance has to be a size" with scenarios {
  with_store(() => {
    expect output("db summarize --allowance 64P") == "0 summaries in 0 of {1 << 56} bytes\n"
    expect run_command("db summarize --allowance={each("-1", "lots", "0.5", "65P")}")
      == failure(1, "the allowance has to be a size from 0 to 64P, such as 4096, 500K or 20M")
  })
}

test "a change that's saved says so, even if an old file can't be cleared away" with scenarios {
  with_january(() => {
    write_file("db/2025-12.1.batch/stuck", "")
    problem = "db/2025-12.1.batch: the folder isn't empty"
    expect run_command(sending("2026-01", "Elm,gloves,5"))
      == failure(3, "the change was saved, but not its summaries: {problem}")
    expect totals("2026-01") == ["2026-01,32,4,1"]
  })
}

// The store's names are a month, a revision and an ending. These have one part or more that isn't.
fn look_alike_names() -> List<Text> {
  var names = List<Text>()
  for month in ["2026-01", "copy of 2026-01", "2026-1", "2026-13", ""] {
    for revision in [".1", "", ".01", ".0", ".+1", ".old", ".1.1"] {
      for ending in [
        ".batch", ".patch", ".district.summary", ".summary", ".hill.summary", ".district.patch",
        ".facility-item.summary", ".batch.bak", ".BATCH", ".pending", ".district.summary.pending",
        ".batch.pending.pending",
      ] {
        names.push("{month}{revision}{ending}")
      }
    }
  }

  own = ["2026-01.1.batch", "2026-01.1.patch", "2026-01.1.district.summary"]
  names.filter(name => not own.has(name))
}

test "no command touches a file or a folder that only looks like the store's" with scenarios {
  action = each(Action.all)
  inside = each("", "/kept")
  with_busy_store(() => {
    paths = look_alike_names().map(name => "db/{name}{inside}")
    for path in paths { write_file(path, "mine") }
    _ = output(action.command)
    expect paths.first_where(path => read_file_bytes(path) != "mine".bytes) is none
  })
}

test "a change clears away each kind of file that a command which was cut off can leave"
    with scenarios {
  with_january(() => {
    left = [
      "2026-02.1.batch", "2026-01.12.patch", "2025-12.3.region-item.summary",
      "2026-02.1.batch.pending", "2026-01.12.patch.pending", "2026-01.1.batch.pending",
    ]

    for name in left { write_file("db/{name}", "") }
    _ = output("db summarize")
    expect left.all(name => read_file_bytes("db/{name}") is none)
  })
}

test "an empty file with the next report's name doesn't take its place" with scenarios {
  with_january(() => {
    write_file("db/2026-01.2.patch", "")
    _ = send("2026-01", "Elm,gloves,5")
    expect totals("2026-01") == ["2026-01,32,4,1"]
  })
}

test "two commands at once act as if one ran after the other" with scenarios {
  set_time_limit(120s)
  (first, second) = (each(Action.all), each(Action.all))
  with_busy_store(() => check_concurrent(first.command, second.command))
}

test "whatever fails, a change is made completely or not at all" with scenarios {
  set_time_limit(120s)
  action = each(Action.seal, :resubmit, :merge, :relist, :unseal, :shrink)
  reads: List<Text> = [every_report, "db total 2026-02 --by facility --by item"]
  with_busy_store(() => check_all_or_nothing(action.command, reads: reads, ignored_files: [
    "db/questions",
  ]))
}

test "wherever the disk fails, a command says truly whether its change was saved" with scenarios {
  set_time_limit(120s)
  action = each(Action.seal, :resubmit, :merge, :relist, :unseal, :shrink)
  most_steps = 50
  failing_step = each(0..=most_steps)
  with_busy_store(() => {
    before = output("db status")
    main_host().edit_disk(disk => { disk.failing_changes = [failing_step] })
    outcome = run_command(action.command)
    has_failed = main_host().edit_disk(disk => replace(edit disk.failing_changes, []).is_empty())
    expect failing_step < most_steps or not has_failed

    is_saved = output("db status") != before
    if outcome.stderr.starts_with("presum: the change may or may not have been saved") {
      expect outcome.exit_code == 3 and outcome.stderr.contains("db/catalog")
    } else {
      expect is_saved
        == (outcome.exit_code == 0 or outcome.stderr.starts_with("presum: the change was saved"))
    }
  })
}

test "whatever fails, init can be run again" with scenarios {
  with_store(() => check_all_or_nothing("new init --allowance 1K", reads: ["new status"]))
}

test "whatever fails, summaries agree with the batch and keep to the allowance" with scenarios {
  set_time_limit(120s)
  action = each(Action.all)
  with_busy_store(() => {
    // There's room for one of the two summaries, so the commands have to swap them.
    _ = output("db summarize --allowance 150")
    for _ in 0..30 { _ = totals("2026-01 --by region --by item") }
    simulate(() => { _ = run_command(action.command) })

    allowance = if output("db status").contains("of 100 bytes") { 100 } else { 150 }
    expect summary_bytes_on_disk() <= allowance
    if action is :unseal and not is_sealed(:january) {
      expect summary_bytes_on_disk() == 0
      return
    }

    questions = ["--by district", "--by region --by item"]
    summed = questions.map(question => run_command("db total 2026-01 {question}").stdout)
    _ = output("db summarize --allowance 0")
    expect summed == questions.map(question => output("db total 2026-01 {question}"))
  })
}

fn allowance_in_force() -> Int {
  output("db status").words().get(5)?.to_int() else panic("status begins with the space in use")
}

// Here the summaries fill the allowance, so one that stays a moment too long is over it.
test "whatever fails, a summary is removed before its room is given up or used again"
    with scenarios {
  set_time_limit(120s)
  with_summaries(() => {
    district = file_size("db/2026-01.1.district.summary")
    _ = output("db summarize --allowance {district}")
    expect summary_bytes_on_disk() == district
    command = each("db summarize --allowance 0", "db merge 2026-01", "db summarize")
    if command.contains("merge") { _ = send("2026-01", "Ash,gloves,11\nAsh,masks,4") }
    if command == "db summarize" { flip_a_bit("db/2026-01.1.district.summary", 0) }
    simulate(() => { _ = run_command(command) })
    expect summary_bytes_on_disk() <= allowance_in_force()
  })
}

test "a new question doesn't get ahead of a resubmission that's waiting" with scenarios {
  with_january(() => {
    _ = output("db seal 2026-02 --facilities facilities.csv")
    slow_down("db/2026-01.1.batch")
    slow = start_and_pause("db total 2026-01")
    change = start_and_pause("db resubmit 2026-02 january.csv")
    later = start_and_pause("db total 2026-02")
    slow_down(none)
    for process in [slow, change, later] { expect process.wait_for_exit(5s) == 0 }
    expect later.stdout().ends_with("2026-02,27,3,2\n")
  })
}

test "readers share the store, but every change goes before those that come after it"
    with scenarios {
  change = each(Action.seal, :resubmit, :merge, :relist, :shrink)
  reader = each("db status", every_report)
  with_busy_store(() => {
    _ = output("db seal 2025-12 --facilities facilities.csv")
    slow_down("db/2025-12.1.batch")
    slow = start_and_pause("db total 2025-12")
    expect start_and_pause(reader).exit_code() == 0

    waiting = start_and_pause(change.command)
    later = start_and_pause(reader)
    expect later.exit_code() is none
    slow_down(none)
    for process in [slow, waiting, later] { expect process.wait_for_exit(5s) == 0 }
    expect later.stdout() == output(reader)
  })
}

test "a correction isn't overwritten by the report that was waiting before it" with scenarios {
  gap = Duration.from_ms(each(500..510))
  with_january(() => {
    write_reports("typo.csv", "Ash,gloves,1000")
    write_reports("fixed.csv", "Ash,gloves,100")
    slow_down("db/2026-01.1.batch")
    slow = start_and_pause("db resubmit 2026-01 january.csv")
    typo = start_command("db resubmit 2026-01 typo.csv")
    _ = typo.wait_for_exit(gap)
    fixed = start_and_pause("db resubmit 2026-01 fixed.csv")
    slow_down(none)
    for process in [slow, typo, fixed] { expect process.wait_for_exit(5s) == 0 }
    expect totals("2026-01 --facility Ash") == ["2026-01,North,Hill,Ash,100,1,0"]
  })
}

data Waiter {
  action: Action,
  gloves: u8,       // What Ash reports, if the action is a resubmission.
  is_killed: Bool,  // Whether it's killed while it waits, once the next one has begun waiting.
} where action is :resubmit | :merge | :total | :average | :status

// A command reads its file before it begins waiting, so the next one can write over it.
fn Waiter.command(self) -> Str {
  write_reports("late.csv", "Ash,gloves,{@gloves}")
  @action.command
}

type Waiters = List<Waiter> where it.size <= 8

// Questions that run side by side may be counted in any order.
fn without_question_counts(printed: Str) -> List<Text> {
  printed.lines().filter(line => not line.contains("asked")).map(line => copy line)
}

test "commands that wait act as if they ran in the order they came, less any that are killed" (
  waiters: Waiters,
  is_behind_a_question: Bool,
) with scenarios {
  set_time_limit(120s)
  with_january(() => {
    _ = output("db summarize --allowance 0")
    backup = store_files()
    slow_down("db/2026-01.1.batch")
    opening: List<Action> = if is_behind_a_question { [:total, :resubmit] } else { [:resubmit] }
    line = opening.map(action => Waiter { action, gloves: 1, is_killed: false }) + waiters

    var processes = List<scenarios.HostProcess>()
    for at, waiter in line {
      processes.push(start_and_pause(waiter.command()))
      if at > 0 and line[at - 1].is_killed { processes[at - 1].signal(:kill) }
    }

    if line[line.size - 1].is_killed { processes[line.size - 1].signal(:kill) }
    _ = tasks.sleep(10ms)
    slow_down(none)
    for process in processes { expect process.wait_for_exit(5s) is not none }
    ending = output(every_report)

    move_out(store_files().keys())
    restore(backup, :whole_backup)
    for at, waiter in line {
      if waiter.is_killed { continue }
      expect processes[at].exit_code() == 0
      expect without_question_counts(processes[at].stdout())
        == without_question_counts(output(waiter.command()))
    }

    expect output(every_report) == ending
  })
}

test "questions that waited together run side by side, and before a later change" with scenarios {
  with_january(() => {
    _ = output("db seal 2025-12 --facilities facilities.csv")
    write_reports("late.csv", "Ash,gloves,1")
    write_reports("later.csv", "Ash,gloves,2")
    slow_down("db/2026-01.1.batch")
    first = start_and_pause(Action.resubmit.command)
    slow = start_and_pause("db total 2025-12")
    quick = start_and_pause("db total 2026-01")
    last = start_and_pause(Action.resubmit_other.command)
    slow_down("db/2025-12.1.batch")
    for process in [first, quick] { expect process.wait_for_exit(5s) == 0 }
    expect quick.stdout().ends_with("2026-01,14,3,2\n") and last.wait_for_exit(1s) is none
    slow_down(none)
    for process in [slow, last] { expect process.wait_for_exit(5s) == 0 }
  })
}

test "a command that waits long says so once" with scenarios {
  with_january(() => {
    write_reports("late.csv", "Ash,gloves,1")
    slow_down("db/2026-01.1.batch")
    _ = start_and_pause(Action.resubmit.command)
    waiting = start_command("db status")
    expect waiting.wait_for_exit(25s) is none
    slow_down(none)
    expect waiting.wait_for_exit(5s) == 0
    expect waiting.stderr() == "presum: still waiting for the commands that came earlier\n"
  })
}

test "a question is answered in a read-only store" with scenarios {
  with_january(() => {
    before = store_files()
    main_host().run_function(() => {
      for name in io.list_names("db") { file_details.chmod("db/{name}", 0o555) }
      file_details.chmod("db", 0o555)
    })

    outcome = run_command("db total 2026-01")
    expect outcome.exit_code == 0 and outcome.stdout.ends_with("2026-01,27,3,2\n")
    expect outcome.stderr.contains("this question wasn't counted") and store_files() == before
  })
}

test "whatever fails, a damaged month is removed completely or not at all" with scenarios {
  set_time_limit(120s)
  with_january(() => {
    _ = send("2026-01", "Cedar,gloves,5")
    Harm.flipped.do_to("2026-01.1.batch")
    check_all_or_nothing(discard_january, reads: ["db status"])
  })
}

test "whatever fails, a month that was being removed is resealed without its old reports"
    with scenarios {
  set_time_limit(120s)
  with_january(() => {
    _ = send("2026-01", "Cedar,gloves,5")
    simulate(() => {
      if run_command(discard_january).exit_code == 0 { _ = run_command(seal_january) }
    })

    if run_command(seal_january).exit_code == 1 {
      expect totals("2026-01") == ["2026-01,32,4,1"]
    } else {
      expect totals("2026-01") == ["2026-01,27,3,2"]
      expect reports_in(store_files()).map(((name, _)) => name) == ["2026-01.3.batch"]
    }
  })
}

test "a report that arrives as an empty month is removed is either kept or refused" with scenarios {
  with_store(() => {
    _ = output("db seal 2026-01 --facilities facilities.csv")
    (removal, report) = ("db unseal 2026-01", "db resubmit 2026-01 january.csv")
    if each(true, false) {
      check_concurrent(removal, report)
    } else {
      check_concurrent(report, removal)
    }
  })
}

// The ways to put the folder "new" in the store's place.
type Replacement = renamed | linked | copied

// Makes "new" a copy of the store, and runs these commands on it.
fn prepare_replacement(how: Replacement, commands: [Text]) {
  for name, contents in store_files() { write_file("new/{name}", contents) }
  for command in commands { _ = output("new {command}") }
  if how is :linked {
    main_host().run_function(() => {
      io.rename("db", "old")
      file_details.make_symlink("old", "db")
    })
  }
}

// Returns the folder that then has the new store.
fn Replacement.carry_out(self) -> Text {
  match self {
    :renamed => main_host().run_function(() => {
      io.rename("db", "old")
      io.rename("new", "db")
    })
    :linked => main_host().run_function(() => {
      io.remove("db")
      file_details.make_symlink("new", "db")
    })
    :copied => restore(store_files("new"), :whole_backup)
  }

  if self is :linked { "new" } else { "db" }
}

fn store_replaced() -> CommandResult {
  failure(3, "the store was replaced while this command ran, so run it again")
}

const new_february = "seal 2026-02 --facilities facilities.csv january.csv"

test "a store that's put in place during a resubmission keeps its February" with scenarios {
  how = each(Replacement.all)
  with_busy_store(() => {
    prepare_replacement(how, [new_february])
    slow_down("db/2026-01.1.batch")
    change = start_and_pause(Action.resubmit.command)
    _ = how.carry_out()
    slow_down(none)
    exit_code = change.wait_for_exit(5s)
    expect totals("2026-02") == ["2026-02,27,3,2"]
    expect exit_code == 3 and change.stderr() == store_replaced().stderr
  })
}

// The new store has a month, and a resubmission, that the old one lacks.
const new_reports: List<Text> = [
  "seal 2025-12 --facilities facilities.csv january.csv",
  "resubmit 2026-01 later.csv",
]

test "a change that's still reading leaves whatever takes the store's place as it is"
    with scenarios {
  action = each(Action.resubmit, :merge, :relist)
  how = each(Replacement.all)
  difference = each(
    new_reports,
    ["merge 2026-01"],
    ["unseal 2026-01 --discard-reports"],
    ["summarize --allowance 0"],
  )

  with_busy_store(() => {
    prepare_replacement(how, difference)
    expected = store_files("new")
    slow_down("db/2026-01.1.batch")
    change = start_and_pause(action.command)
    folder = how.carry_out()
    slow_down(none)
    expect change.wait_for_exit(5s) == 3 and change.stderr() == store_replaced().stderr
    files = store_files(folder)
    expect expected.all((name, contents) => files.get(name) == contents)
  })
}

test "a copy that has yet to reach the catalog stops a change too" with scenarios {
  with_busy_store(() => {
    prepare_replacement(:copied, new_reports)
    slow_down("db/2026-01.1.batch")
    change = start_and_pause(Action.merge.command)
    name = each("2025-12.1.batch", "2026-01.3.patch")
    write_file("db/{name}", store_files("new")[name])
    before = store_files()
    slow_down(none)
    expect change.wait_for_exit(5s) == 3 and change.stderr() == store_replaced().stderr
    expect store_files() == before
  })
}

// Runs a command, and replaces the store just before one of its file operations. Returns the folder
// that has the new store, unless the command ended first.
fn replace_during(command: Str, step: Int, how: Replacement) -> (CommandResult, Text?) {
  sim.pause_at_file_operation(step, 1m, () => run_command(command), _ => how.carry_out())
}

// No change in these tests has this many file operations. It has begun once it has made the first.
const most_operations = 150

test "whenever the folder is swapped, the new one is untouched and the old one is whole"
    with scenarios {
  set_time_limit(120s)
  action = each(Action.seal, :resubmit, :merge, :unseal)
  how = each(Replacement.renamed, :linked)
  step = each(2..=most_operations)
  with_busy_store(has_summaries: false, () => {
    prepare_replacement(how, new_reports)
    (before, expected) = (output("db status"), store_files("new"))
    (outcome, replaced) = replace_during(action.command, step, how)
    folder = replaced else return
    expect step < most_operations and store_files(folder) == expected

    status = output("old status")
    expect outcome == store_replaced() or (outcome.exit_code == 0 and status != before)
    _ = output(action.command.replace("db ", "old "))
    expect status == before or status == output("old status")
  })
}

test "whenever a copy is made over the folder, the reports that it brings stay" with scenarios {
  set_time_limit(120s)
  action = each(Action.seal, :resubmit, :merge, :unseal)
  step = each(1..=most_operations)
  with_busy_store(has_summaries: false, () => {
    prepare_replacement(:copied, new_reports)
    brought = reports_in(store_files("new")).difference(reports_in(store_files()))
    (outcome, replaced) = replace_during(action.command, step, :copied)
    if replaced is none { return }
    expect step < most_operations
    expect outcome == store_replaced() or outcome.exit_code == 0

    // If the change's turn came after the copy, it's made to the new store.
    files = store_files()
    _ = output("new{action.command.trim_prefix("db")}")
    if outcome.exit_code == 0 and files["catalog"] == store_files("new")["catalog"] {
      expect reports_in(files) == reports_in(store_files("new"))
    } else {
      expect reports_in(files).has_all(brought)
    }
  })
}

test "whenever a store is put in an empty folder's place, init leaves it alone" with scenarios {
  how = each(Replacement.all)
  step = each(1..=30)
  with_january(() => {
    restored = store_files()
    for name, contents in restored { write_file("new/{name}", contents) }
    main_host().run_function(() => {
      io.remove_tree("db")
      io.make_folders("db")
    })

    prepare_replacement(how, [])
    folder = replace_during("db init --allowance 1K", step, how).1 else return
    expect step < 30 and store_files(folder) == restored
  })
}

test "a change is saved on a disk that can't sync folders" with scenarios {
  with_january(() => {
    main_host().edit_disk(disk => { disk.can_sync_folders = false })
    _ = send("2026-01", "Elm,gloves,5")
    _ = output("db merge 2026-01")
    expect totals("2026-01") == ["2026-01,32,4,1"]
  })
}

test "a file that's a link to another in the store is read" with scenarios {
  name = each("catalog", "2026-01.1.batch")
  with_january(() => {
    main_host().run_function(() => {
      io.rename("db/{name}", "db/kept")
      file_details.make_symlink("kept", "db/{name}")
    })

    expect totals("2026-01") == ["2026-01,27,3,2"]
  })
}
