// The stores that tests start from, each built on the one before it.
import server/scenarios { write_file }
import ../../main { with_machine }
import ./commands { output, send, summaries, totals, write_reports }

pub const facilities = """
  region,district,facility
  North,Hill,Ash
  North,Hill,Birch
  North,Lake,Cedar
  South,Bay,Date
  South,Bay,Elm
  """

// Cedar and Elm send nothing, Birch reports a zero, and Date leaves out masks.
pub const january = """
  facility,item,count
  Ash,gloves,10
  Ash,masks,4
  Birch,gloves,0
  Birch,masks,6
  Date,gloves,7
  """

// Ash moves to another region, Cedar closes and Fir opens.
pub const corrected = """
  region,district,facility
  South,Hill,Ash
  North,Hill,Birch
  South,Bay,Date
  South,Bay,Elm
  South,Bay,Fir
  """

pub const seal_january = "db seal 2026-01 --facilities facilities.csv january.csv"
pub const discard_january = "db unseal 2026-01 --discard-reports"

pub fn with_store(scene: fn()) {
  with_machine([("facilities.csv", facilities), ("january.csv", january)], () => {
    _ = output("db init --allowance 1K")
    scene()
  })
}

pub fn with_january(scene: fn()) {
  with_store(() => {
    _ = output(seal_january)
    scene()
  })
}

pub fn with_summaries(scene: fn()) {
  with_january(() => {
    build_two_summaries()
    scene()
  })
}

fn build_two_summaries() {
  // If both were asked equally often, one summary by district and item would be the best buy.
  for _ in 0..10 { _ = totals("2026-01 --by district") }
  _ = totals("2026-01 --by region --by item")
  _ = output("db summarize")
  expect summaries() == ["2026-01 summary by district", "2026-01 summary by region-item"]
}

// The commands that tests try in turn. `with_busy_store` has the files that they name.
pub table Action | command: Str {
  seal           | "db seal 2026-02 --facilities facilities.csv january.csv"
  resubmit       | "db resubmit 2026-01 late.csv"
  resubmit_other | "db resubmit 2026-01 later.csv"
  merge          | "db merge 2026-01"
  relist         | "db relist 2026-01 --facilities right.csv"
  unseal         | discard_january
  shrink         | "db summarize --allowance 100"
  total          | "db total 2026-01 --by district"
  average        | "db total 2026-01 --by district --average"
  status         | "db status"
}

// January has differences that haven't been merged, and every Action is ready to run.
pub fn with_busy_store(has_summaries: Bool = true, scene: fn()) {
  with_january(() => {
    if has_summaries { build_two_summaries() }
    _ = send("2026-01", "Ash,gloves,1")
    write_reports("late.csv", "Elm,masks,5\nBirch,gloves,2")
    write_reports("later.csv", "Elm,gloves,8")
    write_file("right.csv", corrected)
    scene()
  })
}
