// Commands that run at once, or wait for their turns.
import tasks
import server/scenarios { check_concurrent, start_command }
import ./against_model { report }
import ./helpers/commands { every_report, output, start_and_pause, totals, write_reports }
import ./helpers/files { move_out, restore, slow_down, store_files }
import ./helpers/stores { Action, with_busy_store, with_january, with_store }

test "two commands at once act as if one ran after the other" with scenarios {
  set_time_limit(120s)
  (first, second) = (each(Action.all), each(Action.all))
  with_busy_store(() => check_concurrent(first.command, second.command))
}

test "a report that arrives as an empty month is removed is either kept or refused" with scenarios {
  with_store(() => {
    _ = output("db seal 2026-01 --facilities facilities.csv")
    (removal, report) = ("db unseal 2026-01", "db resubmit 2026-01 january.csv")
    if each(true, false) {
      check_concurrent(removal, report)
    } else {
      check_concurrent(report, removal)
    }
  })
}

test "a new question doesn't get ahead of a resubmission that's waiting" with scenarios {
  with_january(() => {
    _ = output("db seal 2026-02 --facilities facilities.csv")
    slow_down("db/2026-01.1.batch")
    slow = start_and_pause("db total 2026-01")
    change = start_and_pause("db resubmit 2026-02 january.csv")
    later = start_and_pause("db total 2026-02")
    slow_down(none)
    for process in [slow, change, later] { expect process.wait_for_exit(5s) == 0 }
    expect later.stdout().ends_with("2026-02,27,3,2\n")
  })
}

test "readers share the store, but every change goes before those that come after it"
    with scenarios {
  change = each(Action.seal, :resubmit, :merge, :relist, :shrink)
  reader = each("db status", every_report)
  with_busy_store(() => {
    _ = output("db seal 2025-12 --facilities facilities.csv")
    slow_down("db/2025-12.1.batch")
    slow = start_and_pause("db total 2025-12")
    expect start_and_pause(reader).exit_code() == 0

    waiting = start_and_pause(change.command)
    later = start_and_pause(reader)
    expect later.exit_code() is none
    slow_down(none)
    for process in [slow, waiting, later] { expect process.wait_for_exit(5s) == 0 }
    expect later.stdout() == output(reader)
  })
}

test "a correction isn't overwritten by the report that was waiting before it" with scenarios {
  gap = Duration.from_ms(each(500..510))
  with_january(() => {
    write_reports("typo.csv", "Ash,gloves,1000")
    write_reports("fixed.csv", "Ash,gloves,100")
    slow_down("db/2026-01.1.batch")
    slow = start_and_pause("db resubmit 2026-01 january.csv")
    typo = start_command("db resubmit 2026-01 typo.csv")
    _ = typo.wait_for_exit(gap)
    fixed = start_and_pause("db resubmit 2026-01 fixed.csv")
    slow_down(none)
    for process in [slow, typo, fixed] { expect process.wait_for_exit(5s) == 0 }
    expect totals("2026-01 --facility Ash") == ["2026-01,North,Hill,Ash,100,1,0"]
  })
}

test "questions that waited together run side by side, and before a later change" with scenarios {
  with_january(() => {
    _ = output("db seal 2025-12 --facilities facilities.csv")
    write_reports("late.csv", "Ash,gloves,1")
    write_reports("later.csv", "Ash,gloves,2")
    slow_down("db/2026-01.1.batch")
    first = start_and_pause(Action.resubmit.command)
    slow = start_and_pause("db total 2025-12")
    quick = start_and_pause("db total 2026-01")
    last = start_and_pause(Action.resubmit_other.command)
    slow_down("db/2025-12.1.batch")
    for process in [first, quick] { expect process.wait_for_exit(5s) == 0 }
    expect quick.stdout().ends_with("2026-01,14,3,2\n") and last.wait_for_exit(1s) is none
    slow_down(none)
    for process in [slow, last] { expect process.wait_for_exit(5s) == 0 }
  })
}

test "a command that waits long says so once" with scenarios {
  with_january(() => {
    write_reports("late.csv", "Ash,gloves,1")
    slow_down("db/2026-01.1.batch")
    _ = start_and_pause(Action.resubmit.command)
    waiting = start_command("db status")
    expect waiting.wait_for_exit(25s) is none
    slow_down(none)
    expect waiting.wait_for_exit(5s) == 0
    expect waiting.stderr() == "presum: still waiting for the commands that came earlier\n"
  })
}

data Waiter {
  action: Action,
  gloves: u8,       // What Ash reports, if the action is a resubmission.
  is_killed: Bool,  // Whether it's killed while it waits, once the next one has begun waiting.
} where action is :resubmit | :merge | :total | :average | :status

// A command reads its file before it begins waiting, so the next one can write over it.
fn Waiter.command(self) -> Str {
  write_reports("late.csv", "Ash,gloves,{@gloves}")
  @action.command
}

type Waiters = List<Waiter> where it.size <= 8

// Questions that run side by side may be counted in any order.
fn without_question_counts(printed: Str) -> List<Text> {
  printed.lines().filter(line => not line.contains("asked")).map(line => copy line)
}

test "commands that wait act as if they ran in the order they came, less any that are killed" (
  waiters: Waiters,
  is_behind_a_question: Bool,
) with scenarios {
  set_time_limit(120s)
  with_january(() => {
    _ = output("db summarize --allowance 0")
    backup = store_files()
    slow_down("db/2026-01.1.batch")
    opening: List<Action> = if is_behind_a_question { [:total, :resubmit] } else { [:resubmit] }
    line = opening.map(action => Waiter { action, gloves: 1, is_killed: false }) + waiters

    var processes = List<scenarios.HostProcess>()
    for at, waiter in line {
      processes.push(start_and_pause(waiter.command()))
      if at > 0 and line[at - 1].is_killed { processes[at - 1].signal(:kill) }
    }

    if line[line.size - 1].is_killed { processes[line.size - 1].signal(:kill) }
    _ = tasks.sleep(10ms)
    slow_down(none)
    for process in processes { expect process.wait_for_exit(5s) is not none }
    ending = output(every_report)

    move_out(store_files().keys())
    restore(backup, :whole_backup)
    for at, waiter in line {
      if waiter.is_killed { continue }
      expect processes[at].exit_code() == 0
      expect without_question_counts(processes[at].stdout())
        == without_question_counts(output(waiter.command()))
    }

    expect output(every_report) == ending
  })
}
