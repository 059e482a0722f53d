// Helpers that look at the store's files, harm them and put them back.
import file_details
import server/scenarios { main_host, read_file_bytes, write_file }

// The contents of the store's files, by name.
pub type Backup = Map<Text, List<u8>>

pub fn store_files(folder: Str = "db") -> Backup {
  var files: Backup = Map()
  for path, contents in main_host().edit_disk(disk => copy disk.files) {
    if path.strip_prefix("{folder}/") is some(name) { files[name] = contents }
  }

  files
}

// The files of reports that have their final names.
pub fn reports_in(files: Backup) -> Set<(Text, List<u8>)> {
  all = files.map((name, contents) => (name, contents))
  Set.of(all.filter(((name, _)) => name.ends_with(".batch") or name.ends_with(".patch")))
}

pub fn file_size(path: Str) -> Int {
  read_file_bytes(path)?.size else panic("{path} should exist")
}

pub fn summary_bytes_on_disk() -> Int {
  main_host().edit_disk(disk => {
    disk.files
      .map((path, contents) => if path.contains(".summary") { contents.size } else { 0 })
      .sum()
  })
}

pub fn flip_a_bit(path: Str, position: Size) {
  var contents = read_file_bytes(path) else panic("{path} should exist")
  contents[position % contents.size] ^= 1
  write_file(path, contents)
}

pub type Harm = flipped | lost | unreadable

pub fn Harm.do_to(self, name: Str) {
  match self {
    :flipped => flip_a_bit("db/{name}", 0)
    :lost => _ = main_host().edit_disk(disk => disk.files.swap_remove("db/{name}"))
    :unreadable => main_host().run_function(() => file_details.chmod("db/{name}", 0))
  }
}

// Whatever reads this file waits, as if it were huge, until this is called again.
pub fn slow_down(path: Text?) { expect main_host().edit_disk(disk => disk.stall(path)) }

pub type Restored = catalog_alone | whole_backup

// Copies from a backup over the folder, and removes nothing.
pub fn restore(backup: Backup, restored: Restored) {
  for name, contents in backup {
    if name == "catalog" or restored is :whole_backup { write_file("db/{name}", contents) }
  }
}

pub fn move_out(file_names: [Text]) {
  for name in file_names { Harm.lost.do_to(name) }
}
