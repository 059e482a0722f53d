// Removing a month, and sealing it afresh.
import server/scenarios { run_command }
import ./helpers/commands {
  failure, files_read, output, question_counts, relisting, send, summaries, totals,
}
import ./helpers/files { Harm, store_files }
import ./helpers/stores {
  discard_january, facilities, seal_january, with_busy_store, with_january, with_summaries,
}

test "a month with any count is only removed if its reports are to be discarded" with scenarios {
  with_summaries(() => {
    _ = send("2026-01", "Ash,gloves,\nBirch,gloves,0\nDate,gloves,")
    before = store_files()
    expect run_command("db unseal 2026-01")
      == failure(1, "2026-01 has reports from 1 of 5 facilities")
    expect store_files() == before
    if each(true, false) {
      expect output(discard_january) == "removed 2026-01\n"
    } else {
      _ = send("2026-01", "Birch,gloves,")
      expect output("db unseal 2026-01") == "removed 2026-01\n"
    }

    expect store_files().keys().sorted() == ["catalog", "questions"]
    expect output("db status") == "0 summaries in 0 of 1024 bytes\n"
    for command in [
      "db total 2026-01",
      "db merge 2026-01",
      "db resubmit 2026-01 january.csv",
      relisting(facilities),
    ] {
      expect run_command(command) == failure(1, "2026-01 hasn't been sealed")
    }
  })
}

test "a month can be removed again, but not if it was never sealed" with scenarios {
  option = each("", " --discard-reports")
  with_january(() => {
    _ = output(discard_january)
    before = store_files()
    expect output("db unseal 2026-01{option}") == "2026-01 was already removed\n"
    expect run_command("db unseal 2026-02{option}") == failure(1, "2026-02 hasn't been sealed")
    expect store_files() == before
  })
}

test "a removed month's questions count for the newest, and are its own if it's resealed"
    with scenarios {
  with_january(() => {
    seal_slip = "db seal 2062-01 --facilities facilities.csv"
    _ = output(seal_slip)
    _ = totals("2062-01 --by region")
    _ = output("db summarize")
    expect summaries() == ["2062-01 summary by region"]
    expect output("db unseal 2062-01") == "removed 2062-01\n"
    expect summaries() == ["2026-01 summary by region"] and question_counts().is_empty()
    expect files_read("2026-01 --by region") == ["2026-01.1.region.summary"]
    _ = output(seal_slip)
    expect question_counts()
      == ["2026-01 asked by region: 1 time", "2062-01 asked by region: 1 time"]
  })
}

test "a month can be discarded and resealed whatever is wrong with its files" with scenarios {
  name = each("2026-01.1.batch", "2026-01.2.patch", "2026-01.1.district.summary")
  harm = each(Harm.all)
  with_busy_store(() => {
    harm.do_to(name)
    expect output(discard_january) == "removed 2026-01\n"
    expect store_files().keys().sorted() == ["catalog", "questions"]
    _ = output(seal_january)
    expect totals("2026-01") == ["2026-01,27,3,2"]
  })
}
