// The lines that answer a question, and how the question is counted.
import csv
import tasks
import server/scenarios { run_command, write_file }
import ./helpers/commands {
  failure, list_header, no_such_place, output, question_counts, send, totals,
}
import ./helpers/stores { facilities, with_january, with_store }

test "totals come with the number of facilities that haven't reported" with scenarios {
  with_january(() => {
    expect output("db total 2026-01") == "month,used,reported,missing\n2026-01,27,3,2\n"
    expect totals("2026-01 --by region") == ["2026-01,North,20,2,1", "2026-01,South,7,1,1"]
    expect totals("2026-01 --by item") == ["2026-01,gloves,17,3,2", "2026-01,masks,10,2,3"]
    expect totals("2026-01 --region South --by item")
      == ["2026-01,South,gloves,7,1,1", "2026-01,South,masks,,0,2"]
  })
}

test "a reported zero is 0, and a missing report is blank" with scenarios {
  with_january(() => {
    expect output("db total 2026-01 --region North --item gloves --by facility").lines() == [
      "month,region,district,facility,item,used,reported,missing",
      "2026-01,North,Hill,Ash,gloves,10,1,0",
      "2026-01,North,Hill,Birch,gloves,0,1,0",
      "2026-01,North,Lake,Cedar,gloves,,0,1",
    ]

    expect totals("2026-01 --district Lake") == ["2026-01,North,Lake,,0,1"]
    expect totals("2026-01 --item soap") == ["2026-01,soap,,0,5"]
  })
}

test "a place has to match every name that's picked" with scenarios {
  with_january(() => {
    expect totals("2026-01 --region North --district Hill --facility Ash")
      == ["2026-01,North,Hill,Ash,14,1,0"]
    elsewhere = each("--region South", "--district Lake", "--region North --district Bay")
    expect run_command("db total 2026-01 {elsewhere} --facility Ash") == no_such_place()
  })
}

test "each month has its own list of facilities" with scenarios {
  with_january(() => {
    write_file("moved.csv", "{list_header}\nSouth,Hill,Ash\nNorth,Hill,Fir\n")
    _ = output("db seal 2026-02 --facilities moved.csv")
    expect totals("2026-01 2026-02 --district Hill")
      == ["2026-01,North,Hill,20,2,0", "2026-02,North,Hill,,0,1", "2026-02,South,Hill,,0,1"]
    expect totals("2026-01 2026-02 --facility Fir") == ["2026-02,North,Hill,Fir,,0,1"]
    expect totals("2026-02 --by item") == ["2026-02,,,0,2"]
  })
}

test "a question about what isn't there is refused" with scenarios {
  with_january(() => {
    expect run_command("db total 2026-01 2026-02") == failure(1, "2026-02 hasn't been sealed")
    expect run_command("db total 2026-01 2025-12") == failure(1, "2025-12 is before 2026-01")
    expect run_command("db total 2026-01 --region South --district Hill") == no_such_place()
    expect run_command("db total 2026-13").exit_code == 2
  })
}

test "names are compared exactly, apart from spaces around them" with scenarios {
  with_january(() => {
    _ = send("2026-01", "Ash,ors,1\nAsh, ORS ,2\nBirch,ORS,3")
    expect totals("2026-01 --by item")
      == ["2026-01,ORS,5,2,3", "2026-01,gloves,7,1,4", "2026-01,ors,1,1,4"]
    expect totals(`2026-01 --region " North" --district "Hill " --facility " Ash " --item " ORS"`)
      == ["2026-01,North,Hill,Ash,ORS,2,1,0"]
  })
}

test "items are listed by name, whichever file they came from" with scenarios {
  with_january(() => {
    _ = send("2026-01", "Cedar,soap,1\nCedar,bandages,2")
    expect totals("2026-01 --by item").map(line => copy line.split(',').list()[1])
      == ["bandages", "gloves", "masks", "soap"]
  })
}

test "an item's name can't run as a formula" with scenarios {
  with_store(() => {
    _ = send("2026-01", "Ash,=1+1,2", seal_with: facilities)
    expect csv.rows(output("db total 2026-01 --by item"), ',')[1][1] == "'=1+1"
  })
}

test "questions are counted by the breakdowns that they need" with scenarios {
  with_january(() => {
    _ = totals("2026-01 --by district")
    _ = totals("2026-01 --district Hill --by region")
    _ = totals("2026-01 --item gloves")
    _ = run_command("db total 2026-01 --region Nowhere")
    expect question_counts()
      == ["2026-01 asked by district: 2 times", "2026-01 asked by nation-item: 1 time"]
  })
}

test "a range is answered and counted for each of its months, and no others" with scenarios {
  with_store(() => {
    for count, month in ["2025-10", "2025-11", "2025-12", "2026-01", "2026-02"] {
      _ = send(month, "Ash,gloves,{count}", seal_with: facilities)
    }

    expect totals("2025-11 2026-01") == ["2025-11,1,1,4", "2025-12,2,1,4", "2026-01,3,1,4"]
    expect question_counts() == [
      "2025-11 asked by nation: 1 time",
      "2025-12 asked by nation: 1 time",
      "2026-01 asked by nation: 1 time",
    ]
  })
}

test "a range with a gap is refused, and isn't counted" with scenarios {
  with_january(() => {
    _ = output("db seal 2026-03 --facilities facilities.csv")
    expect run_command("db total 2026-01 2026-03") == failure(1, "2026-02 hasn't been sealed")
    expect question_counts().is_empty()
  })
}

test "questions that are asked at the same time are all counted" with scenarios {
  with_january(() => {
    _ = tasks.map_index(5, _ => run_command("db total 2026-01"))
    expect output("db status").contains("asked by nation: 5 times")
  })
}

test "a question that can't be counted is still answered" with scenarios {
  with_january(() => {
    write_file("db/questions", "junk")
    outcome = run_command("db total 2026-01")
    expect outcome.exit_code == 0 and outcome.stdout.ends_with("2026-01,27,3,2\n")
    expect outcome.stderr.contains("this question wasn't counted")
  })
}
