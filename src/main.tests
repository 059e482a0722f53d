// Tests of the command line. Like those in scenarios/, which has a file for each other subject,
// they run the real main on a simulated machine.
import server/scenarios { run_command, write_file }
import ./scenarios/helpers/commands { failure, list_header, output }
import ./scenarios/helpers/stores { with_january, with_store }

// Runs a scene on a machine that has the program and these files.
pub fn with_machine(files: [(Str, [u8])], scene: fn()) {
  scenarios.run(main, autostart: false, files: files, scene)
}

test "an option that takes one value can't be given two" with scenarios {
  (command, option, first, second) = each(
    ("db seal 2026-02", "--facilities", "facilities.csv", "west.csv"),
    ("db total 2026-01", "--region", "North", "South"),
    ("db total 2026-01", "--district", "Hill", "Lake"),
    ("db total 2026-01", "--facility", "Ash", "Birch"),
    ("db total 2026-01", "--item", "gloves", "masks"),
    ("db summarize", "--allowance", "1M", "0"),
    ("new init", "--allowance", "1M", "0"),
  )

  with_january(() => {
    write_file("west.csv", "{list_header}\nWest,Dune,Fir")
    status = output("db status")
    expect run_command("{command} {option} {first} {option} {second}")
      == failure(2, "{option} was given twice (see --help)")
    expect output("db status") == status
  })
}

test "an allowance has to be a size" with scenarios {
  with_store(() => {
    expect output("db summarize --allowance 64P") == "0 summaries in 0 of {1 << 56} bytes\n"
    expect run_command("db summarize --allowance={each("-1", "lots", "0.5", "65P")}")
      == failure(1, "the allowance has to be a size from 0 to 64P, such as 4096, 500K or 20M")
  })
}
