// Resubmitting reports, and merging them into their month's batch.
import server/scenarios { read_file_bytes, run_command }
import ./helpers/commands { failure, list_header, output, send, sending, totals, write_reports }
import ./helpers/stores { seal_january, with_january, with_store }

test "a resubmission replaces a facility's whole report, and not the batch" with scenarios {
  with_january(() => {
    batch = read_file_bytes("db/2026-01.1.batch")
    expect send("2026-01", "Ash,gloves,12\nAsh,soap,1\nDate,gloves,7")
      == "2026-01: 2 reports received, 1 changed\n"
    expect totals("2026-01 --by item")
      == ["2026-01,gloves,19,3,2", "2026-01,masks,6,1,4", "2026-01,soap,1,1,4"]
    _ = send("2026-01", "Ash,gloves,11")
    expect totals("2026-01 --by item") == ["2026-01,gloves,18,3,2", "2026-01,masks,6,1,4"]
    expect read_file_bytes("db/2026-01.1.batch") == batch
    expect run_command(seal_january).exit_code == 1
  })
}

test "a late zero changes who has reported, and blank counts withdraw a report" with scenarios {
  with_january(() => {
    _ = send("2026-01", "Cedar,gloves,0")
    expect totals("2026-01 --district Lake") == ["2026-01,North,Lake,0,1,0"]
    _ = send("2026-01", "Cedar,gloves,")
    expect totals("2026-01 --district Lake") == ["2026-01,North,Lake,,0,1"]
  })
}

test "the same resubmission twice is applied once" with scenarios {
  with_january(() => {
    _ = send("2026-01", "Elm,gloves,5")
    status = output("db status")
    expect send("2026-01", "Elm,gloves,5") == "2026-01: 1 report received, 0 changed\n"
    expect output("db status") == status and totals("2026-01") == ["2026-01,32,4,1"]
  })
}

test "a resubmission with a mistake changes nothing" with scenarios {
  with_january(() => {
    expect run_command(sending("2026-01", "Ash,gloves,1\nFir,gloves,1"))
      == failure(1, "sent.csv, line 3: facility Fir isn't on this month's list")
    expect run_command("db resubmit 2026-02 january.csv")
      == failure(1, "2026-02 hasn't been sealed")
    expect totals("2026-01") == ["2026-01,27,3,2"]
  })
}

test "a merge keeps every total, and leaves one batch" with scenarios {
  with_january(() => {
    _ = send("2026-01", "Ash,soap,1\nCedar,gloves,0")
    _ = send("2026-01", "Birch,gloves,\nElm,masks,9")
    before = totals("2026-01 --by facility --by item")
    expect output("db merge 2026-01") == "2026-01: merged 2 files of differences\n"
    expect totals("2026-01 --by facility --by item") == before
    expect read_file_bytes("db/2026-01.4.batch") is not none
    expect ["1.batch", "2.patch", "3.patch"].all(
      name => read_file_bytes("db/2026-01.{name}") is none
    )
    expect output("db merge 2026-01") == "2026-01: merged 0 files of differences\n"
    expect run_command("db merge 2026-02") == failure(1, "2026-02 hasn't been sealed")
  })
}

test "the largest counts stay exact through a resubmission and a merge" with scenarios {
  list = "{list_header}\nSouth,Hill,Cedar\nSouth,Bay,Date\nNorth,Hill,Ash\nNorth,Hill,Birch\n"
  north = "Ash,gloves,{Int.max_value()}\nBirch,gloves,{Int.max_value()}\nBirch,ORS,2\n"
  with_store(() => {
    write_reports("south.csv", "Cedar,gloves,5\nCedar,soap,2\n")
    expect output(sending("2026-01", north, seal_with: list) + " south.csv")
      == "sealed 2026-01: 3 of 4 facilities reported\n"
    expect totals("2026-01 --district Hill")
      == ["2026-01,North,Hill,18446744073709551616,2,0", "2026-01,South,Hill,7,1,0"]

    expect send("2026-01", "Cedar,gloves,\nDate,ors,0\n")
      == "2026-01: 2 reports received, 2 changed\n"
    expect output("db merge 2026-01") == "2026-01: merged 1 file of differences\n"
    expect run_command(sending("2026-01", north, seal_with: list) + " south.csv")
      == failure(1, "2026-01 is already sealed. Use resubmit to change its reports")
    expect output("db summarize --allowance 0") == "0 summaries in 0 of 0 bytes\n"
    expect totals("2026-01 --by item")
      == ["2026-01,ORS,2,1,3", "2026-01,gloves,18446744073709551614,2,2", "2026-01,ors,0,1,3"]
  })
}
