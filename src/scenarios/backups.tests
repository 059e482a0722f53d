// Restoring a backup, or its catalog alone, over a store that has changed since.
import codec
import server/scenarios { CommandResult, read_file_bytes, run_command, write_file }
import ../model { Rows, SampleMonth }
import ./helpers/commands {
  failure, is_sealed, list_header, list_if_new, output, relisting, send, totals,
}
import ./helpers/files {
  Backup, Harm, Restored, flip_a_bit, move_out, reports_in, restore, store_files,
}
import ./helpers/stores {
  Action, corrected, discard_january, facilities, seal_january, with_busy_store, with_january,
  with_store, with_summaries,
}

fn older_catalog(file_names: [Text]) -> CommandResult {
  advice = "Put the right catalog back, or move those files out to accept the older state"
  failure(3, "the catalog is older than the reports in {file_names.join(", ")}. {advice}")
}

// This includes commands that would be refused anyway.
fn expect_every_command_refused(later: [Text]) {
  before = store_files()
  for command in [
    "init --allowance 1K",
    "init --allowance lots",
    "seal 2026-03 --facilities facilities.csv",
    "seal 2026-03 --facilities january.csv",
    "resubmit 2026-01 january.csv",
    "resubmit 2026-01 lost.csv",
    "merge 2026-01",
    "relist 2026-01 --facilities facilities.csv",
    "relist 2026-01 --facilities january.csv",
    "unseal 2026-01",
    "unseal 2026-01 --discard-reports",
    "total 2026-01",
    "total 2026-01 --average",
    "total 2026-01 2025-12",
    "summarize",
    "summarize --allowance lots",
    "status",
  ] {
    expect run_command("db {command}") == older_catalog(later)
  }

  expect store_files() == before
}

fn every_total() -> List<CommandResult> {
  SampleMonth.all.map(month => run_command("db total {month.text} --by facility --by item"))
}

test "an older catalog gives no total, until the later reports are moved out" with scenarios {
  with_january(() => {
    backup = store_files()
    _ = send("2026-01", "Cedar,gloves,5")
    _ = output(Action.seal.command)
    restore(backup, :catalog_alone)
    later: List<Text> = ["2026-01.2.patch", "2026-02.1.batch"]
    expect run_command("db total 2026-01") == older_catalog(later)
    expect run_command("db summarize") == older_catalog(later)
    move_out(later)
    expect totals("2026-01") == ["2026-01,27,3,2"]
  })
}

test "a catalog from before a merge doesn't cost the month its only batch" with scenarios {
  with_january(() => {
    _ = send("2026-01", "Cedar,gloves,5")
    backup = store_files()
    _ = output("db merge 2026-01")
    merged = store_files()
    restore(backup, :catalog_alone)
    expect run_command("db summarize") == older_catalog(["2026-01.3.batch"])
    restore(merged, :catalog_alone)
    expect totals("2026-01") == ["2026-01,32,4,1"]
  })
}

test "a catalog from before a list was corrected is noticed as older" with scenarios {
  with_january(() => {
    backup = store_files()
    _ = output(relisting(corrected))
    present = store_files()
    restore(backup, each(Restored.all))
    expect_every_command_refused(["2026-01.2.batch"])
    restore(present, :catalog_alone)
    expect totals("2026-01 --by region") == ["2026-01,North,6,1,0", "2026-01,South,21,2,2"]
  })
}

test "a catalog from before a month was resealed is noticed as older" with scenarios {
  with_store(() => {
    unsealed = store_files()
    _ = output(seal_january)
    sealed = store_files()
    _ = output(discard_january)
    removed = store_files()
    reseal_january()
    present = store_files()
    restore(each(unsealed, sealed, removed), each(Restored.all))
    expect_every_command_refused(["2026-01.2.batch"])
    restore(present, :catalog_alone)
    expect totals("2026-01") == ["2026-01,1,1,1"]
  })
}

test "a damaged file of later reports still shows that the catalog is older" with scenarios {
  with_january(() => {
    backup = store_files()
    _ = send("2026-01", "Cedar,gloves,5")
    restore(backup, :catalog_alone)
    each(Harm.flipped, :unreadable).do_to("2026-01.2.patch")
    expect run_command("db total 2026-01") == older_catalog(["2026-01.2.patch"])
  })
}

test "a backup made after any failure doesn't hide the change once it has succeeded"
    with scenarios {
  set_time_limit(120s)
  (action, written) = each(
    (Action.seal, "2026-02.1.batch"),
    (Action.resubmit, "2026-01.3.patch"),
    (Action.merge, "2026-01.3.batch"),
    (Action.relist, "2026-01.3.batch"),
  )

  with_busy_store(() => {
    before = output("db status")
    simulate(() => { _ = run_command(action.command) })
    (backup, was_saved) = (store_files(), output("db status") != before)
    _ = output(action.command)
    answers = every_total()

    restore(backup, :whole_backup)
    if was_saved {
      expect every_total() == answers
    } else {
      expect run_command("db status") == older_catalog(["{written}"])
    }
  })
}

test "a whole backup brings a removed month back" with scenarios {
  with_january(() => {
    backup = store_files()
    _ = output(discard_january)
    restore(backup, :whole_backup)
    expect totals("2026-01") == ["2026-01,27,3,2"]
  })
}

// Seals January afresh, with another list and other reports.
fn reseal_january() {
  _ = send("2026-01", "Fir,soap,1", seal_with: "{list_header}\nWest,Dune,Ash\nWest,Dune,Fir")
}

test "a removed month's files neither revive it nor count once it's resealed" with scenarios {
  is_resealed = each(false, true)
  with_summaries(() => {
    var backups = List<Backup>()
    for _ in 0..2 {
      _ = send("2026-01", "Cedar,gloves,5")
      backups.push(store_files())
      _ = output("db merge 2026-01")
      backups.push(store_files())
      _ = output(discard_january)
      _ = output(seal_january)
    }

    _ = output(discard_january)
    if is_resealed { reseal_january() }
    present = store_files()
    for backup in backups { restore(backup, :whole_backup) }
    restore(present, :catalog_alone)
    if is_resealed {
      expect totals("2026-01 --by region --by item") == ["2026-01,West,soap,1,1,1"]
    } else {
      expect run_command("db total 2026-01") == failure(1, "2026-01 hasn't been sealed")
    }

    _ = output("db summarize")
    expect reports_in(store_files()) == reports_in(present)
  })
}

test "a removed month's damaged file doesn't block the store if it comes back" (
  is_batch: Bool,
  position: u16,
  is_resealed: Bool,
) with scenarios {
  name = if is_batch { "2026-01.1.batch" } else { "2026-01.2.patch" }
  with_january(() => {
    _ = send("2026-01", "Cedar,gloves,5")
    sound = store_files()[name]
    flip_a_bit("db/{name}", position)
    damaged = store_files()[name]
    _ = output(discard_january)
    if is_resealed { reseal_january() }
    status = output("db status")
    for contents in [damaged, sound, copy sound[..position % sound.size]] {
      write_file("db/{name}", contents)
      expect output("db status") == status
    }

    Harm.unreadable.do_to(name)
    _ = output("db summarize")
    expect read_file_bytes("db/{name}") is none
  })
}

test "a later report isn't taken for a removed one that had the same name" with scenarios {
  with_january(() => {
    backup = store_files()
    _ = send("2026-01", "Cedar,gloves,5")
    _ = output(discard_january)
    removed = store_files()
    restore(backup, :whole_backup)
    _ = send("2026-01", "Cedar,gloves,6")
    restore(removed, :catalog_alone)
    expect_every_command_refused(["2026-01.2.patch"])
  })
}

// A backup, with what the store answered then and every file of reports that led up to it.
data Past { backup: Backup, answers: List<CommandResult>, history: Set<(Text, List<u8>)> }

type Event =
  | send(SampleMonth, Rows)
  | correct(count: u8)
  | merge
  | move_cedar(is_back: Bool)
  | unseal
  | summarize
  | go_back(u8)

type Events = List<Event> where it.size <= 12

// Restores a backup, first its catalog and then all of it, and accepts its state.
fn go_back_to(past: Past) {
  (present, answers) = (store_files(), every_total())
  unknown = reports_in(present).difference(past.history).map(((name, _)) => name)

  // A file that has the name of one in the backup is taken for a damaged copy of it.
  later = unknown.filter(name => not past.backup.has(name)).sorted()
  restore(past.backup, :catalog_alone)
  if not later.is_empty() { expect_every_command_refused(later) }
  restore(present, :catalog_alone)
  expect every_total() == answers

  restore(past.backup, :whole_backup)
  if not later.is_empty() { expect_every_command_refused(later) }
  move_out(later)
  expect every_total() == past.answers
}

// Changes go on after a backup has been accepted, so the same names are given to other reports.
fn check_backups(events: [Event]) {
  with_store(() => {
    var history = Set<(Text, List<u8>)>()
    var pasts: List<Past> = [Past { backup: store_files(), answers: every_total(), history }]
    for event in events {
      match event {
        :send(month, rows) => {
          list = list_if_new(month, is_sealed(month))
          _ = send(month.text, model.report_rows(month.clinics, rows), seal_with: list)
        }
        :correct(count) => {
          list = list_if_new(:january, is_sealed(:january))
          _ = send("2026-01", "Ash,gloves,{count}", seal_with: list)
        }
        :merge => {
          if not is_sealed(:january) { continue }
          _ = output("db merge 2026-01")
        }
        :move_cedar(is_back) => {
          if not is_sealed(:january) { continue }
          _ = output(relisting(facilities.replace("Lake", if is_back { "Lake" } else { "Pond" })))
        }
        :unseal => {
          if not is_sealed(:january) { continue }
          _ = output(discard_january)
        }
        :summarize => _ = output("db summarize")
        :go_back(choice) => {
          past = pasts[Int(choice) % pasts.size]
          go_back_to(past)
          history = past.history
          continue
        }
      }

      history.add_all(reports_in(store_files()))
      pasts.push(Past { backup: store_files(), answers: every_total(), history })
    }
  })
}

test "any backup is refused just while the folder holds reports that it doesn't know" (
  events: Events,
  last: u8,
) with scenarios {
  set_time_limit(120s)
  opening: List<Event> = [:correct(1), :correct(2)]
  check_backups(opening + events + [Event.go_back(last)])
}

test "a later report isn't taken for a merged one that had the same name" with scenarios {
  check_backups([:correct(1), :correct(2), :merge, :go_back(1), :correct(3), :go_back(3)])
}

// Only an earlier version's merged files are known by their revision alone.
test "a stray file with the batch's own revision isn't taken for a merged one" with scenarios {
  with_january(() => {
    write_file("db/2026-01.1.patch", store_files()["2026-01.1.batch"])
    expect_every_command_refused(["2026-01.1.patch"])
  })
}

// The program wrote these before its catalog listed merged files. Ash had corrected 1 glove to 2.
const early_catalog = """
  g9ozLXr60mJHMjAyNi0wMYQxKKSojrn4xacD5UR/0Kn9gkYPRHwAwG2ERzIwMjYtMDGD3zCHq/z6WBgyMDI2LTAxLjMubmF0
  aW9uLnN1bW1hcnkbhT0IPBgdgkYPRHwBwG2ERzIwMjYtMDGD3zCHq/z6WB0yMDI2LTAxLjMubmF0aW9uLWl0ZW0uc3VtbWFy
  eRs1pShCGCeCRg9EfADAZ/1HMjAyNi0wMYPfMIer/PpYGDIwMjYtMDEuMy5yZWdpb24uc3VtbWFyeRs8xSfFGCSCRg9EfAHA
  Z/1HMjAyNi0wMYPfMIer/PpYHTIwMjYtMDEuMy5yZWdpb24taXRlbS5zdW1tYXJ5G/3qP5kYLoJGD0R8AMDpFUcyMDI2LTAx
  g98wh6v8+lgaMjAyNi0wMS4zLmRpc3RyaWN0LnN1bW1hcnkb3sEkoBgqgkYPRHwBwOkVRzIwMjYtMDGD3zCHq/z6WB8yMDI2
  LTAxLjMuZGlzdHJpY3QtaXRlbS5zdW1tYXJ5G9xOzAIYNIJGD0R8AMCC9EcyMDI2LTAxg98wh6v8+lgaMjAyNi0wMS4zLmZh
  Y2lsaXR5LnN1bW1hcnkbtmMf3hgvYAOD3zCHq/z6TzIwMjYtMDEuMy5iYXRjaBv4Bg53GDkZAARgywqdVg==
  """
const early_patch = "g/YJLC+vmWFGZ2xvdmVzY0NBc2hESGlsbEVOb3J0aKEEyARpBdAsscliAQFCAABCAQJDAgEA"
const early_batch = "g/YJLC+vmWFGZ2xvdmVzY0NBc2hESGlsbEVOb3J0aKEEyARpBdAsscljAAICQwEBAUMAAQJDAgEA"

fn with_early_store(scene: fn()) {
  with_store(() => {
    for (name, encoded) in [
      ("catalog", early_catalog),
      ("2026-01.2.patch", early_patch),
      ("2026-01.3.batch", early_batch),
    ] {
      write_file("db/{name}", codec.from_base64(encoded) else panic("it's base64"))
    }

    scene()
  })
}

test "a store from an earlier version opens after a cut-off merge, and is protected"
    with scenarios {
  with_early_store(() => {
    backup = store_files()
    expect totals("2026-01") == ["2026-01,2,1,0"]
    _ = send("2026-01", "Ash,gloves,3")
    expect totals("2026-01") == ["2026-01,3,1,0"] and read_file_bytes("db/2026-01.2.patch") is none
    restore(backup, each(Restored.all))
    expect_every_command_refused(["2026-01.4.patch"])
  })
}

test "a month from an earlier version can be relisted and removed, and its files are known"
    with scenarios {
  with_early_store(() => {
    backup = store_files()
    expect output(relisting("{list_header},formerly\nNorth,Hill,Alder,Ash"))
      == "2026-01: 0 added, 0 removed, 0 moved, 1 renamed\n"
    expect totals("2026-01 --by facility") == ["2026-01,North,Hill,Alder,2,1,0"]
    _ = output(discard_january)
    removed = store_files()
    restore(backup, :whole_backup)
    restore(removed, :catalog_alone)
    expect output(discard_january) == "2026-01 was already removed\n"
    expect store_files() == removed
  })
}
