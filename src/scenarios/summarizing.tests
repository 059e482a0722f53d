// Which summaries are built, and which one a question reads.
import server/scenarios { read_file_bytes }
import ./helpers/commands { files_read, output, send, summaries, totals }
import ./helpers/files { file_size }
import ./helpers/stores { with_january, with_summaries }

test "summaries are built for the questions asked, as far as the allowance goes" with scenarios {
  with_january(() => {
    expect output("db summarize") == "0 summaries in 0 of 1024 bytes\n"
    _ = totals("2026-01")
    _ = totals("2026-01 --by district")
    _ = output("db summarize")
    expect summaries() == ["2026-01 summary by nation", "2026-01 summary by district"]

    nation = read_file_bytes("db/2026-01.1.nation.summary") else panic("it was built")
    expect output("db summarize --allowance {nation.size}")
      == "1 summary in {nation.size} of {nation.size} bytes\n"
    expect read_file_bytes("db/2026-01.1.district.summary") is none

    _ = output("db summarize --allowance {nation.size - 1}")
    expect summaries().is_empty() and read_file_bytes("db/2026-01.1.nation.summary") is none
  })
}

test "a new month is sealed with summaries for what was asked of earlier ones" with scenarios {
  with_january(() => {
    _ = totals("2026-01 --by region")
    _ = output("db seal 2026-02 --facilities facilities.csv january.csv")
    expect summaries() == ["2026-01 summary by region", "2026-02 summary by region"]
  })
}

test "a month that's sealed late isn't taken for the newest" with scenarios {
  with_january(() => {
    _ = totals("2026-01 --by region")
    _ = output("db seal 2025-12 --facilities facilities.csv january.csv")
    expect summaries() == ["2026-01 summary by region"]
  })
}

test "every kind of question but the finest can get a summary of just its shape" with scenarios {
  (question, name) = each(
    ("", "nation"),
    ("--by item", "nation-item"),
    ("--by region", "region"),
    ("--region North --item gloves", "region-item"),
    ("--district Hill", "district"),
    ("--by district --by item", "district-item"),
    ("--facility Ash", "facility"),
  )

  with_january(() => {
    _ = totals("2026-01 {question}")
    _ = output("db summarize")
    expect summaries() == ["2026-01 summary by {name}"]
    expect files_read("2026-01 {question}") == ["2026-01.1.{name}.summary"]
  })
}

test "a question reads the smallest summary that retains what it needs" with scenarios {
  with_summaries(() => {
    expect files_read("2026-01 --by district") == ["2026-01.1.district.summary"]
    expect files_read("2026-01 --by item") == ["2026-01.1.region-item.summary"]
    expect files_read("2026-01 --district Hill --item gloves") == ["2026-01.1.batch"]
    expect files_read("2026-01 --facility Ash") == ["2026-01.1.batch"]

    both = ["2026-01.1.district.summary", "2026-01.1.region-item.summary"]
    smaller = both.min_by(name => file_size("db/{name}")) else panic("there are two")
    expect files_read("2026-01 --by region") == ["{smaller}"]
  })
}

test "a summary is patched by differences until the month is merged" with scenarios {
  with_summaries(() => {
    _ = send("2026-01", "Cedar,soap,2\nDate,gloves,")
    expected: List<Text> = [
      "2026-01,North,Hill,20,2,0", "2026-01,North,Lake,2,1,0", "2026-01,South,Bay,,0,2",
    ]
    expect totals("2026-01 --by district") == expected
    expect files_read("2026-01 --by district") == ["2026-01.1.district.summary", "2026-01.2.patch"]
    _ = output("db merge 2026-01")
    expect totals("2026-01 --by district") == expected
    expect files_read("2026-01 --by district") == ["2026-01.3.district.summary"]
  })
}
