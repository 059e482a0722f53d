// Files of reports that come back, under their final names or their pending ones.
import server/scenarios { read_file_bytes, run_command, write_file }
import ./helpers/commands { every_report, output, send, totals, write_reports }
import ./helpers/files { Backup, Harm, move_out, reports_in, restore, store_files }
import ./helpers/stores { Action, discard_january, facilities, with_january }

test "a change that was saved and then cut off is read, and the next one finishes it"
    with scenarios {
  with_january(() => {
    _ = send("2026-01", "Elm,gloves,5")
    patch = read_file_bytes("db/2026-01.2.patch") else panic("it has its final name")
    write_file("db/2026-01.2.patch.pending", patch)
    Harm.lost.do_to("2026-01.2.patch")
    expect totals("2026-01") == ["2026-01,32,4,1"]
    _ = output("db summarize")
    expect read_file_bytes("db/2026-01.2.patch") == patch
    expect read_file_bytes("db/2026-01.2.patch.pending") is none
  })
}

test "a backup from after a cut-off change mends that change's damaged file" with scenarios {
  with_january(() => {
    _ = send("2026-01", "Elm,gloves,5")
    patch = store_files()["2026-01.2.patch"]
    write_file("db/2026-01.2.patch", patch[..20])
    write_file("db/2026-01.2.patch.pending", patch)
    expect totals("2026-01") == ["2026-01,32,4,1"]
    _ = output("db summarize")
    expect read_file_bytes("db/2026-01.2.patch") == patch
  })
}

test "merged files that come back are cleared away, but not while their batch is missing"
    with scenarios {
  with_january(() => {
    _ = send("2026-01", "Cedar,gloves,5")
    unmerged = store_files()
    _ = output("db merge 2026-01")
    merged = store_files()
    restore(unmerged, :whole_backup)
    move_out(["2026-01.3.batch"])

    restore(merged, :catalog_alone)
    _ = output("db summarize")
    expect reports_in(store_files()) == reports_in(unmerged)
    restore(merged, :whole_backup)
    _ = output("db summarize")
    expect reports_in(store_files()) == reports_in(merged)
  })
}

// What each of a file's two names holds. None is a sound copy.
data Copies { named: Harm?, pending: Harm? }

fn Copies.has_sound_one(self) -> Bool { @named is none or @pending is none }

fn Copies.make(self, name: Str, contents: [u8]) {
  for (path, harm) in [("{name}", @named), ("{name}.pending", @pending)] {
    write_file("db/{path}", contents)
    if harm is some(done) { done.do_to(path) }
  }
}

test "whatever fails, a month is merged from the pending copy of a damaged file" with scenarios {
  with_january(() => {
    _ = send("2026-01", "Elm,gloves,5")
    Copies { named: :flipped, pending: none }.make(
      "2026-01.2.patch",
      store_files()["2026-01.2.patch"],
    )
    simulate(() => { _ = run_command("db merge 2026-01") })
    expect totals("2026-01") == ["2026-01,32,4,1"]
    _ = output("db merge 2026-01")
    expect reports_in(store_files()).map(((name, _)) => name) == ["2026-01.3.batch"]
  })
}

fn january_files() -> Backup {
  var files = store_files()
  files.retain((name, _) => name.starts_with("2026-01"))
  files
}

// The files that were merged are back too, as after a cut-off merge or a restored backup.
test "any sound copy is used and kept, and nothing is cleared away while a file has none" (
  batch: Copies,
  patch: Copies?,
) with scenarios {
  (change, merges) = each(
    ("db summarize", false),
    ("db unseal 2025-12", false),
    (Action.seal.command, false),
    (Action.resubmit.command, false),
    (Action.merge.command, true),
    (Action.relist.command, true),
  )

  with_january(() => {
    _ = output("db seal 2025-12 --facilities facilities.csv")
    _ = output("db summarize --allowance 0")
    _ = send("2026-01", "Ash,gloves,1")
    unmerged = reports_in(store_files())
    _ = output("db merge 2026-01")
    var needed: List<(Text, Copies)> = [("2026-01.3.batch", batch)]
    if patch is some(copies) {
      _ = send("2026-01", "Elm,gloves,5")
      needed.push(("2026-01.4.patch", copies))
    }

    // None of the changes alters January's reports or its list.
    write_reports("late.csv", "Ash,gloves,1")
    write_file("right.csv", facilities)

    (sound, answer) = (store_files(), output(every_report))
    for (name, copies) in needed { copies.make(name, sound[name]) }
    for (name, contents) in unmerged { write_file("db/{name}", contents) }
    before = january_files()
    if needed.all(((_, copies)) => copies.has_sound_one()) {
      expect output(every_report) == answer
      _ = output(change)
      expect output(every_report) == answer
      is_merged = patch is not none and merges
      kept = if is_merged { ["2026-01.5.batch"] } else { needed.map(((name, _)) => name) }
      expect january_files().keys().sorted() == kept
    } else {
      expect run_command(every_report).exit_code == 3
      _ = run_command(change)
      after = january_files()
      for name, contents in before {
        // A file may be given its final name, even in place of a copy that isn't sound.
        is_mended = sound.has(name) and after.get(name) == sound[name]
        expect is_mended
          or after.get(name) == contents
          or (not after.has(name) and after.get(name.trim_suffix(".pending")) == contents)
      }

      _ = output(discard_january)
      expect january_files().is_empty()
    }
  })
}
