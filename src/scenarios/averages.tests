// The average monthly use over a range.
import server/scenarios { CommandResult, run_command }
import ./helpers/commands { failure, list_header, output, send, totals }
import ./helpers/files { flip_a_bit }
import ./helpers/stores { with_january, with_store, with_summaries }

const hill = "{list_header}\nNorth,Hill,Ash\nNorth,Hill,Birch"

test "one month's average is from and to that month" with scenarios {
  with_january(() => {
    expect output("db total 2026-01 --average")
      == "from,to,average,reported,missing\n2026-01,2026-01,45.00,3,2\n"
  })
}

test "a quarter's average follows the latest reports" with scenarios {
  with_store(() => {
    north = "{hill}\nNorth,Lake,Cedar"
    _ = send(
      "2026-01",
      "Ash,gloves,10\nAsh,masks,4\nBirch,gloves,0\nBirch,masks,1\nCedar,gloves,5\nCedar,masks,0",
      seal_with: north,
    )
    _ = send(
      "2026-02",
      "Ash,gloves,12\nAsh,masks,2\nBirch,gloves,3\nBirch,masks,1\nCedar,gloves,5\nCedar,masks,0",
      seal_with: north,
    )
    _ = send(
      "2026-03",
      "Ash,gloves,9\nAsh,masks,3\nBirch,gloves,1\nBirch,masks,0\nCedar,gloves,6\nCedar,masks,0\n"
        + "Date,gloves,8\nDate,masks,2",
      seal_with: "{north}\nEast,Bay,Date",
    )
    expect output("db total 2026-01 2026-03 --by item --average").lines() == [
      "from,to,item,average,reported,missing",
      "2026-01,2026-03,gloves,19.67,10,0",
      "2026-01,2026-03,masks,4.33,10,0",
    ]

    expect send("2026-02", "Cedar,gloves,9\nCedar,masks,0")
      == "2026-02: 1 report received, 1 changed\n"
    expect output("db total 2026-01 2026-03 --average --by district --by item").lines() == [
      "from,to,region,district,item,average,reported,missing",
      "2026-01,2026-03,East,Bay,gloves,8.00,1,0",
      "2026-01,2026-03,East,Bay,masks,2.00,1,0",
      "2026-01,2026-03,North,Hill,gloves,11.67,6,0",
      "2026-01,2026-03,North,Hill,masks,3.67,6,0",
      "2026-01,2026-03,North,Lake,gloves,6.67,3,0",
      "2026-01,2026-03,North,Lake,masks,0.00,3,0",
    ]

    expect run_command("db total 2026-02 2026-04 --average")
      == failure(1, "2026-04 hasn't been sealed")
  })
}

test "a month with no report doesn't lower an average, and a reported zero does" with scenarios {
  with_store(() => {
    list = "{hill}\nNorth,Lake,Cedar"
    _ = send("2026-01", "Ash,gloves,9\nBirch,gloves,9", seal_with: list)
    _ = send("2026-02", "Birch,gloves,0", seal_with: list)
    _ = send("2026-03", "Ash,gloves,3", seal_with: list)
    _ = output("db summarize")
    _ = send("2026-03", "Ash,gloves,")
    expect totals("2026-01 2026-03 --average --by facility") == [
      "2026-01,2026-03,North,Hill,Ash,9.00,1,2",
      "2026-01,2026-03,North,Hill,Birch,4.50,2,1",
      "2026-01,2026-03,North,Lake,Cedar,,0,3",
    ]

    expect totals("2026-01 2026-03 --average") == ["2026-01,2026-03,18.00,3,6"]
  })
}

test "one facility's missing report isn't averaged as a zero" with scenarios {
  with_store(() => {
    _ = send("2026-01", "Ash,gloves,10\nBirch,gloves,90", seal_with: hill)
    _ = send("2026-02", "Ash,gloves,10", seal_with: hill)
    _ = send("2026-03", "Ash,gloves,10\nBirch,gloves,90", seal_with: hill)
    question = "2026-01 2026-03 --average --by district"
    expect totals(question) == ["2026-01,2026-03,North,Hill,84.00,5,1"]

    _ = send("2026-02", "Birch,gloves,0")
    expect totals(question) == ["2026-01,2026-03,North,Hill,70.00,6,0"]
  })
}

test "each average allows for its own missing reports" with scenarios {
  with_store(() => {
    north = "{hill}\nNorth,Lake,Cedar"
    _ = send(
      "2026-01",
      "Ash,gloves,10\nAsh,masks,4\nBirch,gloves,90\nCedar,gloves,5",
      seal_with: north,
    )
    _ = send("2026-02", "Ash,gloves,10", seal_with: north)
    _ = send(
      "2026-03",
      "Ash,gloves,10\nAsh,masks,3\nBirch,gloves,90\nBirch,masks,0\nCedar,gloves,6\nElm,gloves,8",
      seal_with: "{north}\nNorth,Lake,Date\nEast,Bay,Elm\nEast,Bay,Fir",
    )
    expect totals("2026-01 2026-03 --average --by district --by item") == [
      "2026-01,2026-03,East,Bay,gloves,16.00,1,1",
      "2026-01,2026-03,East,Bay,masks,,0,2",
      "2026-01,2026-03,North,Hill,gloves,84.00,5,1",
      "2026-01,2026-03,North,Hill,masks,4.67,3,3",
      "2026-01,2026-03,North,Lake,gloves,7.33,2,2",
      "2026-01,2026-03,North,Lake,masks,,0,4",
    ]

    expect send("2026-02", "Birch,gloves,0") == "2026-02: 1 report received, 1 changed\n"
    expect totals("2026-01 2026-03 --average --by item")
      == ["2026-01,2026-03,gloves,101.78,9,3", "2026-01,2026-03,masks,9.33,3,9"]
  })
}

test "an item that nobody reported in some month is missing then" with scenarios {
  with_store(() => {
    _ = send("2026-01", "Ash,soap,6", seal_with: hill)
    _ = send("2026-02", "", seal_with: hill)
    _ = send("2026-03", "Ash,gloves,1\nBirch,gloves,2", seal_with: hill)
    expect totals("2026-01 2026-03 --average --by item")
      == ["2026-01,2026-03,gloves,3.00,2,4", "2026-01,2026-03,soap,12.00,1,5"]
    expect totals("2026-01 2026-03 --average --item soap") == ["2026-01,2026-03,soap,12.00,1,5"]
    expect totals("2026-02 --average --by item") == ["2026-02,2026-02,,,0,2"]
  })
}

test "a facility that changed district has averages under each, for its months there"
    with scenarios {
  with_store(() => {
    _ = send("2026-01", "Ash,gloves,1\nAsh,soap,5", seal_with: "{list_header}\nNorth,Lake,Ash")
    _ = send("2026-02", "Ash,gloves,2", seal_with: "{list_header}\nNorth,Lake,Ash")
    _ = send("2026-03", "Ash,gloves,7", seal_with: "{list_header}\nNorth,Hill,Ash")
    lines = totals("2026-01 2026-03 --average --facility Ash --by item")
    expect lines == [
      "2026-01,2026-03,North,Hill,Ash,gloves,7.00,1,0",
      "2026-01,2026-03,North,Hill,Ash,soap,,0,1",
      "2026-01,2026-03,North,Lake,Ash,gloves,1.50,2,0",
      "2026-01,2026-03,North,Lake,Ash,soap,5.00,1,1",
    ]

    expect totals("2026-01 2026-03 --average --district Hill --by facility --by item") == lines[..2]
  })
}

test "an average of the largest counts is right to the last digit" with scenarios {
  with_store(() => {
    for month in 1..=8 {
      ash = if month == 1 { Int.max_value() - 3 } else { Int.max_value() }
      _ = send("2026-0{month}", "Ash,gloves,{ash}\nBirch,gloves,{Int.max_value()}", seal_with: hill)
    }

    expect totals("2026-01 2026-08 --average") == ["2026-01,2026-08,18446744073709551613.63,16,0"]
    _ = send("2026-09", "", seal_with: "{hill}\nNorth,Lake,Cedar")
    expect totals("2026-01 2026-09 --average") == ["2026-01,2026-09,19471563188915637814.38,16,3"]
  })
}

test "an average reads the same files as the totals, and has the same warnings and failures"
    with scenarios {
  damaged = each(
    none,
    "2026-01.1.district.summary",
    "2026-01.1.batch",
    "2026-01.2.patch",
    "2026-02.1.district.summary",
    "questions",
  )

  options = each("--by district", "--by district --explain", "--facility Ash --explain")
  with_summaries(() => {
    _ = output("db seal 2026-02 --facilities facilities.csv january.csv")
    _ = send("2026-01", "Ash,gloves,1")
    question = "db total 2026-01 2026-02 {options}"
    sound = run_command("{question} --average")
    if damaged is some(name) { flip_a_bit("db/{name}", 20) }
    plain = run_command(question)
    expect run_command("{question} --average")
      == CommandResult { ..plain, stdout: if plain.exit_code == 0 { sound.stdout } else { "" } }
  })
}
