// What commands do when the store's files are damaged, emptied or lost.
import server/scenarios { CommandResult, main_host, run_command, write_file }
import ../model { SampleMonth }
import ./helpers/commands { failure, files_read, output, relisting, send, totals }
import ./helpers/files { Harm, flip_a_bit }
import ./helpers/stores {
  discard_january, facilities, seal_january, with_january, with_store, with_summaries,
}

test "a damaged catalog is noticed" (position: u16) with scenarios {
  with_january(() => {
    flip_a_bit("db/catalog", position)
    expect run_command("db status") == failure(3, "the store's file catalog is damaged or missing")
  })
}

test "a damaged batch gives no total" (position: u16) with scenarios {
  with_january(() => {
    flip_a_bit("db/2026-01.1.batch", position)
    expect run_command("db total 2026-01")
      == failure(3, "the store's file 2026-01.1.batch is damaged or missing")
  })
}

test "damaged differences give no total" (position: u16) with scenarios {
  with_january(() => {
    _ = send("2026-01", "Elm,gloves,5")
    flip_a_bit("db/2026-01.2.patch", position)
    expect run_command("db total 2026-01")
      == failure(3, "the store's file 2026-01.2.patch is damaged or missing")
  })
}

test "a file that's lost or emptied is never read as having no cells" with scenarios {
  name = each("2026-01.1.batch", "2026-01.2.patch", "2026-01.1.district.summary")
  with_summaries(() => {
    _ = send("2026-01", "Elm,gloves,5")
    expected = output("db total 2026-01 --by district")
    if each(true, false) {
      write_file("db/{name}", "")
    } else {
      _ = main_host().edit_disk(disk => disk.files.swap_remove("db/{name}"))
    }

    problem = "the store's file {name} is damaged or missing"
    if name.ends_with(".summary") {
      expect run_command("db total 2026-01 --by district") == CommandResult {
        exit_code: 0,
        stdout: expected,
        stderr: "presum: {problem}. Run summarize to build it again\n",
      }
    } else {
      for command in [
        "total 2026-01 --by facility",
        "merge 2026-01",
        "resubmit 2026-01 sent.csv",
        "relist 2026-01 --facilities facilities.csv",
        "unseal 2026-01",
      ] {
        expect run_command("db {command}") == failure(3, problem)
      }
    }
  })
}

test "nothing is planned from a damaged file of questions" (position: u16) with scenarios {
  with_january(() => {
    _ = totals("2026-01")
    flip_a_bit("db/questions", position)
    for command in [
      seal_january,
      "db merge 2026-01",
      relisting(facilities),
      discard_january,
      "db summarize",
      "db status",
    ] {
      expect run_command(command)
        == failure(3, "the store's file of questions is damaged. Remove it to count afresh")
    }
  })
}

test "a damaged summary is passed over, and built again" (position: u16) with scenarios {
  with_summaries(() => {
    expected = output("db total 2026-01 --by district")
    flip_a_bit("db/2026-01.1.district.summary", position)
    outcome = run_command("db total 2026-01 --by district")
    expect outcome.stdout == expected and outcome.exit_code == 0
    expect outcome.stderr.contains("2026-01.1.district.summary is damaged")
    _ = output("db summarize")
    expect output("db total 2026-01 --by district") == expected
  })
}

test "a resubmission builds a damaged summary again too" with scenarios {
  with_summaries(() => {
    flip_a_bit("db/2026-01.1.district.summary", 0)
    _ = send("2026-01", "Elm,gloves,5")
    expect files_read("2026-01 --by district") == ["2026-01.1.district.summary", "2026-01.2.patch"]
  })
}

test "a change that's saved without its summaries says so" with scenarios {
  with_january(() => {
    _ = totals("2026-01")
    flip_a_bit("db/2026-01.1.batch", 0)
    problem = "the store's file 2026-01.1.batch is damaged or missing"
    expect run_command("db seal 2026-02 --facilities facilities.csv january.csv")
      == failure(3, "the change was saved, but not its summaries: {problem}")
    expect run_command("db total 2026-02").stdout.ends_with("2026-02,27,3,2\n")
  })
}

test "one month's damaged batch doesn't keep another from getting its summary" with scenarios {
  with_january(() => {
    _ = output("db seal 2026-02 --facilities facilities.csv january.csv")
    _ = totals("2026-01")
    flip_a_bit("db/2026-02.1.batch", 0)
    problem = "the store's file 2026-02.1.batch is damaged or missing"
    expect run_command("db summarize")
      == failure(3, "the change was saved, but not its summaries: {problem}")
    expect totals("2026-01") == ["2026-01,27,3,2"]
  })
}

type MonthFile = batch | summary

test "whatever is wrong with other files, a change builds each summary whose batch is sound" (
  harms: Map<(SampleMonth, MonthFile), Harm>,
) with scenarios {
  with_store(() => {
    for month in SampleMonth.all {
      _ = output("db seal {month.text} --facilities facilities.csv january.csv")
    }

    _ = totals("2025-11 2026-02")
    _ = output("db summarize")
    for (month, file), harm in harms {
      harm.do_to("{month.text}.1.{if file is :batch { "batch" } else { "nation.summary" }}")
    }

    hopeless = SampleMonth.all.filter(month => {
      harms.has((month, :batch)) and harms.has((month, :summary))
    })

    expect run_command("db summarize").exit_code == if hopeless.is_empty() { 0 } else { 3 }
    for month in SampleMonth.all {
      if not hopeless.has(month) { expect totals(month.text) == ["{month.text},27,3,2"] }
    }
  })
}
