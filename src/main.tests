// These tests run the real main on a simulated machine.
import server/scenarios { CommandResult, read_file_bytes, run_command, write_file }

const facilities = """
  region,district,facility
  North,Hill,Ash
  North,Hill,Birch
  North,Lake,Cedar
  South,Bay,Date
  South,Bay,Elm
  """

// Cedar and Elm send nothing, Birch reports a zero, and Date leaves out masks.
const january = """
  facility,item,count
  Ash,gloves,10
  Ash,masks,4
  Birch,gloves,0
  Birch,masks,6
  Date,gloves,7
  """

const seal_january = "db seal 2026-01 --facilities facilities.csv january.csv"

fn with_store(scene: fn()) {
  scenarios.run(
    main,
    autostart: false,
    files: [("facilities.csv", facilities), ("january.csv", january)],
    () => {
      _ = output("db init")
      scene()
    },
  )
}

fn with_january(scene: fn()) {
  with_store(() => {
    _ = output(seal_january)
    scene()
  })
}

// Runs a command that has to succeed with no warning.
fn output(command: Str) -> Text {
  outcome = run_command(command)
  expect outcome.stderr == "" and outcome.exit_code == 0
  outcome.stdout
}

fn failure(exit_code: u8, message: Str) -> CommandResult {
  CommandResult { exit_code, stderr: "presum: {message}\n" }
}

fn flip_a_bit(path: Str, position: Size) {
  var contents = read_file_bytes(path) else panic("{path} should exist")
  contents[position % contents.size] ^= 1
  write_file(path, contents)
}

test "a month is sealed once" with scenarios {
  with_store(() => {
    expect output(seal_january) == "sealed 2026-01: 3 of 5 facilities reported\n"
    expect output(seal_january) == "sealed 2026-01: 3 of 5 facilities reported\n"
    expect run_command("db seal 2026-01 --facilities facilities.csv")
      == failure(1, "2026-01 is already sealed, with other reports")
    expect output("db status").contains("2026-01")
  })
}

test "a mistake in any file seals nothing" with scenarios {
  with_store(() => {
    write_file("late.csv", "facility,item,count\nElm,gloves,3\nFir,gloves,1\n")
    expect run_command("{seal_january} late.csv")
      == failure(1, "late.csv, line 3: facility Fir isn't on this month's list")
    expect run_command("{seal_january} lost.csv") == failure(1, "lost.csv: no such file or folder")
    expect not output("db status").contains("2026-01")
  })
}

test "a store is only made in an empty folder, and only init makes one" with scenarios {
  with_january(() => {
    expect run_command("db init") == failure(3, "db isn't empty")
    expect run_command("other status") == failure(3, "other isn't a store. Make one with init")
  })
}

test "a damaged catalog is noticed" (position: u16) with scenarios {
  with_january(() => {
    flip_a_bit("db/catalog", position)
    expect run_command("db status") == failure(3, "db/catalog is damaged or missing")
  })
}
