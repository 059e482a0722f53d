// Reads the files that the catalog lists. A copy of one is sound if it has the size and checksum
// that the catalog recorded. It can have its final name, or its pending one (report_files.stet).
part of store

// Reads either copy.
pub fn Store.read_cells(self, file: StoredFile, edit names: Names) -> List<Cell> {
  sheets.decode(@read_either_copy(file), edit names) else fail Problem.damaged(file.name)
}

// Reads the final copy, or else the pending one, and fails unless one is sound. A backup can bring
// back a sound pending copy of a file that has since been damaged.
pub fn Store.read_either_copy(self, file: StoredFile) -> List<u8> {
  final = @read_final_if_sound(file) catch problem {
    return @read_pending_if_sound(file) else fail problem
  }

  if (final else @read_pending_if_sound(file)) is some(contents) { return contents }
  @refuse_if_replaced()
  fail Problem.damaged(file.name)
}

fn Store.read_final_if_sound(self, file: StoredFile) -> List<u8>? {
  keep_if_sound(file, try @home.read_unless_missing(file.name))
}

fn Store.read_pending_if_sound(self, file: StoredFile) -> List<u8>? {
  keep_if_sound(file, try @home.read_unless_missing(file.name + pending_suffix))
}

fn keep_if_sound(file: StoredFile, take contents: List<u8>) -> List<u8>? {
  if file.matches(contents) { contents } else { none }
}

// This hides errors, since a file that can't be read is of no more use than a damaged one.
pub fn Store.is_final_readable_and_sound(self, file: StoredFile) -> Bool {
  (@read_final_if_sound(file) catch _ { none }) is not none
}

// Describes each of a month's files of reports whose final copy can be read, but isn't sound.
pub fn Store.readable_damaged_finals(self, stored: catalog.Month) -> List<StoredFile> {
  stored.files().filter_map(file => {
    contents = @home.read(file.name) catch _ { return none }
    if file.matches(contents) { none } else { StoredFile.of(file.name, contents) }
  })
}
