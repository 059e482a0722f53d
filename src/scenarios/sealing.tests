// Making a store, and sealing a month.
import server/scenarios { run_command, write_file }
import ./helpers/commands { failure, output, write_reports }
import ./helpers/stores { facilities, january, seal_january, with_january, with_store }

test "a store is only made in an empty folder, and only init makes one" with scenarios {
  with_january(() => {
    expect run_command("db init --allowance 1K") == failure(3, "a store needs an empty folder")
    expect run_command("other status")
      == failure(3, "that folder isn't a store. Make one with init")
  })
}

test "a month is sealed once" with scenarios {
  with_store(() => {
    expect output(seal_january) == "sealed 2026-01: 3 of 5 facilities reported\n"
    expect output(seal_january) == "sealed 2026-01: 3 of 5 facilities reported\n"
    expect run_command("db seal 2026-01 --facilities facilities.csv")
      == failure(1, "2026-01 is already sealed. Use resubmit to change its reports")
    expect output("db status").contains("2026-01")
  })
}

test "sealing again is refused if one count or one place differs" with scenarios {
  with_january(() => {
    if each(true, false) {
      write_file("january.csv", january.replace("Date,gloves,7", "Date,gloves,8"))
    } else {
      write_file("facilities.csv", facilities.replace("Lake", "Pond"))
    }

    expect run_command(seal_january)
      == failure(1, "2026-01 is already sealed. Use resubmit to change its reports")
  })
}

test "a mistake in any file seals nothing" with scenarios {
  with_store(() => {
    write_reports("late.csv", "Elm,gloves,3\nFir,gloves,1\n")
    expect run_command("{seal_january} late.csv")
      == failure(1, "late.csv, line 3: facility Fir isn't on this month's list")
    expect run_command("{seal_january} lost.csv") == failure(1, "lost.csv: no such file or folder")
    expect not output("db status").contains("2026-01")
  })
}
