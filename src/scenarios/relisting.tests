// Correcting a sealed month's list of facilities.
import server/scenarios { run_command, write_file }
import ./helpers/commands {
  failure, files_read, list_header, no_such_place, output, relisting, report_header, send, sending,
  totals, would_lose,
}
import ./helpers/files { move_out, restore, store_files }
import ./helpers/stores {
  corrected, discard_january, facilities, with_january, with_store, with_summaries,
}

test "a corrected list adds, removes and moves facilities, and later reports follow it"
    with scenarios {
  with_summaries(() => {
    _ = send("2026-01", "Ash,gloves,12")
    expect output(relisting(corrected)) == "2026-01: 1 added, 1 removed, 1 moved, 0 renamed\n"
    expect totals("2026-01 --by district")
      == ["2026-01,North,Hill,6,1,0", "2026-01,South,Bay,7,1,2", "2026-01,South,Hill,12,1,0"]
    expect files_read("2026-01 --by district") == ["2026-01.3.district.summary"]
    expect run_command("db total 2026-01 --district Lake") == no_such_place()

    _ = send("2026-01", "Fir,gloves,1")
    expect totals("2026-01") == ["2026-01,26,4,1"]
    (row, problem) = each(
      ("North,Cedar", "facility Cedar isn't on this month's list"),
      ("North,Ash", "the region is North, but South was expected"),
    )

    expect run_command(sending("2026-01", "{row},gloves,1", header: "region,{report_header}"))
      == failure(1, "sent.csv, line 2: {problem}")
  })
}

test "a renamed facility keeps its latest report, and the same list again changes nothing"
    with scenarios {
  with_january(() => {
    _ = send("2026-01", "Ash,gloves,12")
    command = relisting("""
      formerly,region,district,facility
      Ash,North,Lake,Alder
      Birch,North,Hill,Beech
      ,South,Bay,Date
      Elm,South,Bay,Elder
      """)

    expect output(command) == "2026-01: 0 added, 1 removed, 1 moved, 3 renamed\n"
    expect totals("2026-01 --by facility") == [
      "2026-01,North,Hill,Beech,6,1,0", "2026-01,North,Lake,Alder,12,1,0",
      "2026-01,South,Bay,Date,7,1,0", "2026-01,South,Bay,Elder,,0,1",
    ]

    _ = output("db summarize")
    before = store_files()
    expect output(command) == "2026-01: 0 added, 0 removed, 0 moved, 0 renamed\n"
    expect store_files() == before
  })
}

test "one facility can't be renamed as another that's on the list" with scenarios {
  with_january(() => {
    before = store_files()
    expect run_command(relisting("{list_header},formerly\nNorth,Lake,Cedar,Ash"))
      == failure(1, "right.csv, line 2: Ash can't be renamed Cedar: both are on this month's list")
    expect store_files() == before
  })
}

test "a facility with any count can't be removed until its report is withdrawn" with scenarios {
  with_january(() => {
    _ = send("2026-01", "Cedar,gloves,0")
    before = store_files()
    command = relisting("{list_header}\nNorth,Hill,Birch")
    expect run_command(command) == would_lose("Ash, Cedar, Date")
    expect store_files() == before
    _ = send("2026-01", "Ash,gloves,\nCedar,gloves,\nDate,soap,")
    expect output(command) == "2026-01: 0 added, 4 removed, 0 moved, 0 renamed\n"
    expect totals("2026-01") == ["2026-01,6,1,0"]
  })
}

test "a list that changes nothing does just what a merge does" with scenarios {
  is_patched = each(true, false)
  with_january(() => {
    if is_patched { _ = send("2026-01", "Cedar,gloves,5") }
    _ = totals("2026-01 --by region")
    before = store_files()
    _ = output("db merge 2026-01")
    merged = store_files()

    move_out(merged.keys())
    restore(before, :whole_backup)
    expect output(relisting(facilities)) == "2026-01: 0 added, 0 removed, 0 moved, 0 renamed\n"
    expect store_files() == merged
  })
}

test "a corrected list is checked as for seal, and needs a sealed month" with scenarios {
  with_january(() => {
    before = store_files()
    expect run_command(relisting("{facilities}\nWest,Dune,Ash"))
      == failure(1, "right.csv, line 7: facility Ash is listed twice")
    expect run_command(relisting(list_header))
      == failure(1, "right.csv, line 1: it lists no facilities")
    write_file("unclear.csv", "{list_header},formerly\nNorth,Hill,Ash,\nSouth,Hill,Elm,Ash")
    expect run_command("db relist 2026-02 --facilities {each("facilities.csv", "unclear.csv")}")
      == failure(1, "2026-02 hasn't been sealed")
    expect store_files() == before
  })
}

test "a month's list is corrected, and then the month is removed" with scenarios {
  with_store(() => {
    list = "{list_header}\nNorth,Hill,Ash\nNorth,Hill,Brich\nNorth,Marsh,Cedar\nNorth,Lake,Dale"
    first = "Ash,gloves,10\nAsh,masks,4\nBrich,gloves,7\nCedar,gloves,0\nDale,gloves,"
    expect send("2026-01", first, seal_with: list) == "sealed 2026-01: 3 of 4 facilities reported\n"

    short = """
      region,district,facility
      North,Hill,Ash
      North,Hill,Brich
      North,Lake,Dale
      South,Bay,Elm
      """
    expect run_command(relisting(short)) == would_lose("Cedar")

    right = """
      region,district,facility,Formerly
      North,Hill,Ash,Ash
      North,Lake,Birch, Brich\u{20}
      South,Marsh,Cedar,
      South,Bay,Elm,
      South,Bay,Fir,
      """
    expect output(relisting(right)) == "2026-01: 2 added, 1 removed, 2 moved, 1 renamed\n"

    rows = "Bay,Elm,gloves,5\nLake,Birch,gloves,7"
    expect send("2026-01", rows, header: "district,{report_header}")
      == "2026-01: 2 reports received, 1 changed\n"
    expect totals("2026-01 --by district") == [
      "2026-01,North,Hill,14,1,0", "2026-01,North,Lake,7,1,0", "2026-01,South,Bay,5,1,1",
      "2026-01,South,Marsh,0,1,0",
    ]

    expect run_command("db unseal 2026-01")
      == failure(1, "2026-01 has reports from 4 of 5 facilities")
    expect output(discard_january) == "removed 2026-01\n"
  })
}
