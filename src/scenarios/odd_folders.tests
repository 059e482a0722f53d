// A store's folder that has other people's files or links, or can't be written or synced.
import file_details
import io
import server/scenarios { main_host, read_file_bytes, run_command, write_file }
import ./helpers/commands { output, send, totals }
import ./helpers/files { store_files }
import ./helpers/stores { Action, january, with_busy_store, with_january }

test "a change leaves other people's files in the folder alone" with scenarios {
  with_january(() => {
    write_file("db/notes.txt", "mine")
    _ = output("db merge 2026-01")
    expect read_file_bytes("db/notes.txt") == "mine".bytes
  })
}

test "a district's file in the folder is still there after it's been resubmitted" with scenarios {
  with_january(() => {
    write_file("db/hill.patch", january)
    _ = output("db resubmit 2026-01 db/hill.patch")
    expect read_file_bytes("db/hill.patch") == january.bytes
  })
}

// The store's names are a month, a revision and an ending. These have one part or more that isn't.
fn look_alike_names() -> List<Text> {
  var names = List<Text>()
  for month in ["2026-01", "copy of 2026-01", "2026-1", "2026-13", ""] {
    for revision in [".1", "", ".01", ".0", ".+1", ".old", ".1.1"] {
      for ending in [
        ".batch", ".patch", ".district.summary", ".summary", ".hill.summary", ".district.patch",
        ".facility-item.summary", ".batch.bak", ".BATCH", ".pending", ".district.summary.pending",
        ".batch.pending.pending",
      ] {
        names.push("{month}{revision}{ending}")
      }
    }
  }

  own = ["2026-01.1.batch", "2026-01.1.patch", "2026-01.1.district.summary"]
  names.filter(name => not own.has(name))
}

test "no command touches a file or a folder that only looks like the store's" with scenarios {
  action = each(Action.all)
  inside = each("", "/kept")
  with_busy_store(() => {
    paths = look_alike_names().map(name => "db/{name}{inside}")
    for path in paths { write_file(path, "mine") }
    _ = output(action.command)
    expect paths.first_where(path => read_file_bytes(path) != "mine".bytes) is none
  })
}

test "an empty file with the next report's name doesn't take its place" with scenarios {
  with_january(() => {
    write_file("db/2026-01.2.patch", "")
    _ = send("2026-01", "Elm,gloves,5")
    expect totals("2026-01") == ["2026-01,32,4,1"]
  })
}

test "a file that's a link to another in the store is read" with scenarios {
  name = each("catalog", "2026-01.1.batch")
  with_january(() => {
    main_host().run_function(() => {
      io.rename("db/{name}", "db/kept")
      file_details.make_symlink("kept", "db/{name}")
    })

    expect totals("2026-01") == ["2026-01,27,3,2"]
  })
}

test "a question is answered in a read-only store" with scenarios {
  with_january(() => {
    before = store_files()
    main_host().run_function(() => {
      for name in io.list_names("db") { file_details.chmod("db/{name}", 0o555) }
      file_details.chmod("db", 0o555)
    })

    outcome = run_command("db total 2026-01")
    expect outcome.exit_code == 0 and outcome.stdout.ends_with("2026-01,27,3,2\n")
    expect outcome.stderr.contains("this question wasn't counted") and store_files() == before
  })
}

test "a change is saved on a disk that can't sync folders" with scenarios {
  with_january(() => {
    main_host().edit_disk(disk => { disk.can_sync_folders = false })
    _ = send("2026-01", "Elm,gloves,5")
    _ = output("db merge 2026-01")
    expect totals("2026-01") == ["2026-01,32,4,1"]
  })
}
