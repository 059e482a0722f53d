// A report's headings, and its columns for the month, the region and the district.
import server/scenarios { run_command }
import ../model { Column, Ministry, Query, Rows }
import ./against_model { ask, report }
import ./helpers/commands {
  failure, list_header, list_if_new, output, report_header, send, sending, totals, write_reports,
}
import ./helpers/files { store_files }
import ./helpers/stores { with_january, with_store }

test "a month is sealed and resubmitted from files with months, places and notes" with scenarios {
  with_store(() => {
    mixed = sending(
      "2026-01",
      "Ash,gloves,70,North\nBirch,gloves,80,South\n",
      seal_with: "{list_header}\nNorth,Hill,Ash\nNorth,Hill,Birch\nNorth,Lake,Cedar\n",
      header: "{report_header},region",
    )
    expect run_command(mixed)
      == failure(1, "sent.csv, line 3: the region is South, but North was expected")

    noted = """
      region,district,facility,note,month,note
      North,Hill,Ash,a,2025-06,b
      North,Hill,Birch,,2025-06,
      North,Lake,Cedar,,2025-06,
      """
    header = "note,Month, District ,facility,item,count,REGION,note"
    rows = """
      x, 2026-01 ,Hill,Ash,gloves,10,North,y
      ,,,Ash,masks,4,,
      x,2026-01, Hill,Birch,gloves,0,,y
      """
    expect send("2026-01", rows, seal_with: noted, header: header)
      == "sealed 2026-01: 2 of 3 facilities reported\n"

    dated = "month,{report_header}"
    write_reports("december.csv", "2026-01,Ash,masks,6\n2025-12,Ash,gloves,99", header: dated)
    birch = sending("2026-01", "2026-01,Birch,gloves,30\n", header: dated)
    expect run_command("{birch} december.csv")
      == failure(1, "december.csv, line 3: the month is 2025-12, but 2026-01 was expected")
    expect run_command(sending("2026-01", "Lake,Ash,gloves,\n", header: "district,{report_header}"))
      == failure(1, "sent.csv, line 2: the district is Lake, but Hill was expected")
    expect run_command(sending("2026-01", "Jan-26,Birch,gloves,7\n", header: dated))
      == failure(1, "sent.csv, line 2: the month is Jan-26, but 2026-01 was expected")

    lake = "late,2026-01,North,Lake,Cedar,gloves,5,checked"
    expect send("2026-01", lake, header: "note,month,region,district,{report_header},note")
      == "2026-01: 1 report received, 1 changed\n"

    expect output("db total 2026-01 --by district --by item").lines() == [
      "month,region,district,item,used,reported,missing", "2026-01,North,Hill,gloves,10,2,0",
      "2026-01,North,Hill,masks,4,1,1", "2026-01,North,Lake,gloves,5,1,0",
      "2026-01,North,Lake,masks,,0,1",
    ]
  })
}

test "a report for another month or district doesn't replace the right one" with scenarios {
  (column, cell, expected) = each(("month", "2025-12", "2026-01"), ("district", "Lake", "Hill"))
  with_january(() => {
    command = sending("2026-01", "{cell},Ash,gloves,99", header: "{column},{report_header}")
    expect run_command(command)
      == failure(1, "sent.csv, line 2: the {column} is {cell}, but {expected} was expected")
    expect totals("2026-01") == ["2026-01,27,3,2"]
  })
}

test "a report with padded headings is counted" with scenarios {
  with_january(() => {
    header = "\u{feff}\u{feff}facility,\u{3000}District,item,count\u{a0}"
    expect send("2026-01", "Cedar,Lake,gloves,0", header: header)
      == "2026-01: 1 report received, 1 changed\n"
    expect totals("2026-01 --item gloves") == ["2026-01,gloves,17,4,1"]
  })
}

test "a no-break space after its heading doesn't let December's report replace January's"
    with scenarios {
  with_january(() => {
    command = sending("2026-01", "2025-12,Ash,gloves,99", header: "month\u{a0},{report_header}")
    expect run_command(command)
      == failure(1, "sent.csv, line 2: the month is 2025-12, but 2026-01 was expected")
    expect totals("2026-01") == ["2026-01,27,3,2"]
  })
}

type Label = month | region | district
type Wording = exact | spaced | blank | spaces
type Slip = another | loose | longer

// Ash was in North and Hill before February, and Cedar is still in North.
table Label.wrong_for_ash(self, slip: Slip) -> Str {
  :month    | :another => "2026-01"
  :month    | :loose   => "2026-2"
  :month    | :longer  => "2026-02-01"
  :region   | :another => "North"
  :region   | :loose   => "south"
  :region   | :longer  => "South Bay"
  :district | :another => "Hill"
  :district | :loose   => "BAY"
  :district | :longer  => "Bay."
}

fn Label.right_for(self, clinic: model.Clinic, wording: Wording) -> Text {
  value = ["2026-02", clinic.path[0], clinic.path[1]][Int(self)]
  match wording {
    :exact => "{value}"
    :spaced => " {value}\u{a0}"
    :blank => ""
    :spaces => "  "
  }
}

test "a file counts just if no row names another month, region or district" (
  labels: Set<Label>,
  rows: [(model.Amount, [Wording; 3]); 3],
  slip: (Label, Slip)?,
  ash_at: u8,
  is_resubmitted: Bool,
) with scenarios {
  var columns = labels.keys(), clinics: List<model.Clinic> = [:cedar, :elm]
  if slip is some((label, _)) { columns.push_unique(label) }
  clinics.insert(ash_at % 3, :ash_moved)

  header = "facility,{columns.map(label => "{label.name},").join("")}item,count"
  var text = "", sent: Rows = Map()
  for at, clinic in clinics {
    (amount, wordings) = rows[at]
    cells = columns.map(label => {
      if clinic is :ash_moved and slip is some((wrong, how)) and wrong == label {
        "{label.wrong_for_ash(how)},"
      } else {
        "{label.right_for(clinic, wordings[Int(label)])},"
      }
    })

    text.add("{clinic.path[2]},{cells.join("")}gloves,{amount.text}\n")
    sent[(clinic, :gloves)] = amount
  }

  with_store(() => {
    var ministry = Ministry {}
    report(edit ministry, :january, Map())
    if is_resubmitted {
      report(edit ministry, :february, Map.of_pairs([((:ash_moved, :soap), :few)]))
    }

    before = store_files()
    list = list_if_new(:february, is_sealed: is_resubmitted)
    command = sending("2026-02", text, seal_with: list, header: header)
    if slip is some((label, how)) {
      (said, expected) = (label.wrong_for_ash(how), label.right_for(:ash_moved, :exact))
      problem = "the {label.name} is {said}, but {expected} was expected"
      expect run_command(command) == failure(1, "sent.csv, line {2 + ash_at % 3}: {problem}")
      expect store_files() == before
    } else {
      _ = output(command)
      ministry.receive(:february, sent)
      query = Query { by: Set.of([Column.facility]), picks: Map(), items: :separately }
      ask(edit ministry, [:february], query)
    }
  })
}
