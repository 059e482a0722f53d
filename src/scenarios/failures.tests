// Commands that meet a kill, a power cut or a failing disk.
import server/scenarios {
  check_all_or_nothing, main_host, read_file_bytes, run_command, write_file,
}
import ./helpers/commands { every_report, failure, is_sealed, output, send, sending, totals }
import ./helpers/files {
  Harm, file_size, flip_a_bit, reports_in, store_files, summary_bytes_on_disk,
}
import ./helpers/stores {
  Action, discard_january, seal_january, with_busy_store, with_january, with_store, with_summaries,
}

test "whatever fails, a change is made completely or not at all" with scenarios {
  set_time_limit(120s)
  action = each(Action.seal, :resubmit, :merge, :relist, :unseal, :shrink)
  reads: List<Text> = [every_report, "db total 2026-02 --by facility --by item"]
  with_busy_store(() => check_all_or_nothing(action.command, reads: reads, ignored_files: [
    "db/questions",
  ]))
}

test "whatever fails, init can be run again" with scenarios {
  with_store(() => check_all_or_nothing("new init --allowance 1K", reads: ["new status"]))
}

test "wherever the disk fails, a command says truly whether its change was saved" with scenarios {
  set_time_limit(120s)
  action = each(Action.seal, :resubmit, :merge, :relist, :unseal, :shrink)
  most_steps = 50
  failing_step = each(0..=most_steps)
  with_busy_store(() => {
    before = output("db status")
    main_host().edit_disk(disk => { disk.failing_changes = [failing_step] })
    outcome = run_command(action.command)
    has_failed = main_host().edit_disk(disk => replace(edit disk.failing_changes, []).is_empty())
    expect failing_step < most_steps or not has_failed

    is_saved = output("db status") != before
    if outcome.stderr.starts_with("presum: the change may or may not have been saved") {
      expect outcome.exit_code == 3 and outcome.stderr.contains("db/catalog")
    } else {
      expect is_saved
        == (outcome.exit_code == 0 or outcome.stderr.starts_with("presum: the change was saved"))
    }
  })
}

test "a change that's saved says so, even if an old file can't be cleared away" with scenarios {
  with_january(() => {
    write_file("db/2025-12.1.batch/stuck", "")
    problem = "db/2025-12.1.batch: the folder isn't empty"
    expect run_command(sending("2026-01", "Elm,gloves,5"))
      == failure(3, "the change was saved, but not its summaries: {problem}")
    expect totals("2026-01") == ["2026-01,32,4,1"]
  })
}

test "a change clears away each kind of file that a command which was cut off can leave"
    with scenarios {
  with_january(() => {
    left = [
      "2026-02.1.batch", "2026-01.12.patch", "2025-12.3.region-item.summary",
      "2026-02.1.batch.pending", "2026-01.12.patch.pending", "2026-01.1.batch.pending",
    ]

    for name in left { write_file("db/{name}", "") }
    _ = output("db summarize")
    expect left.all(name => read_file_bytes("db/{name}") is none)
  })
}

test "whatever fails, summaries agree with the batch and keep to the allowance" with scenarios {
  set_time_limit(120s)
  action = each(Action.all)
  with_busy_store(() => {
    // There's room for one of the two summaries, so the commands have to swap them.
    _ = output("db summarize --allowance 150")
    for _ in 0..30 { _ = totals("2026-01 --by region --by item") }
    simulate(() => { _ = run_command(action.command) })

    allowance = if output("db status").contains("of 100 bytes") { 100 } else { 150 }
    expect summary_bytes_on_disk() <= allowance
    if action is :unseal and not is_sealed(:january) {
      expect summary_bytes_on_disk() == 0
      return
    }

    questions = ["--by district", "--by region --by item"]
    summed = questions.map(question => run_command("db total 2026-01 {question}").stdout)
    _ = output("db summarize --allowance 0")
    expect summed == questions.map(question => output("db total 2026-01 {question}"))
  })
}

fn allowance_in_force() -> Int {
  output("db status").words().get(5)?.to_int() else panic("status begins with the space in use")
}

// Here the summaries fill the allowance, so one that stays a moment too long is over it.
test "whatever fails, a summary is removed before its room is given up or used again"
    with scenarios {
  set_time_limit(120s)
  with_summaries(() => {
    district = file_size("db/2026-01.1.district.summary")
    _ = output("db summarize --allowance {district}")
    expect summary_bytes_on_disk() == district
    command = each("db summarize --allowance 0", "db merge 2026-01", "db summarize")
    if command.contains("merge") { _ = send("2026-01", "Ash,gloves,11\nAsh,masks,4") }
    if command == "db summarize" { flip_a_bit("db/2026-01.1.district.summary", 0) }
    simulate(() => { _ = run_command(command) })
    expect summary_bytes_on_disk() <= allowance_in_force()
  })
}

test "whatever fails, a damaged month is removed completely or not at all" with scenarios {
  set_time_limit(120s)
  with_january(() => {
    _ = send("2026-01", "Cedar,gloves,5")
    Harm.flipped.do_to("2026-01.1.batch")
    check_all_or_nothing(discard_january, reads: ["db status"])
  })
}

test "whatever fails, a month that was being removed is resealed without its old reports"
    with scenarios {
  set_time_limit(120s)
  with_january(() => {
    _ = send("2026-01", "Cedar,gloves,5")
    simulate(() => {
      if run_command(discard_january).exit_code == 0 { _ = run_command(seal_january) }
    })

    if run_command(seal_january).exit_code == 1 {
      expect totals("2026-01") == ["2026-01,32,4,1"]
    } else {
      expect totals("2026-01") == ["2026-01,27,3,2"]
      expect reports_in(store_files()).map(((name, _)) => name) == ["2026-01.3.batch"]
    }
  })
}
