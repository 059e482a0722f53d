// The life of a file of reports, which is a batch or a file of differences.
// 1. `write_cells` saves it under its pending name, where it counts for nothing yet.
// 2. `commit` saves a catalog that lists it. From then on it's read under either name.
// 3. `confirm_reports` gives it its final name. If the change is cut off first, the next one does.
// 4. If it's damaged, and a backup brings back a sound pending copy, `mend_reports` puts that in
//    its place as the next commit begins.
// 5. Once a saved catalog doesn't list it, `remove_old_reports` clears it away.
//
// So a change that was never saved leaves no file under its final name, and one that's there but
// unknown to the catalog shows that the catalog is older.
part of store

const pending_suffix = ".pending"

// Writes a file of reports, which only counts once a catalog that lists it has been committed.
pub fn Store.write_cells(self, take name: Text, all: [Cell], names: Names) -> StoredFile {
  contents = sheets.encode(all, names)

  // Anything that had the final name would be in this file's way.
  is_taken = @home.folder.exists(name)
  @refuse_if_replaced()
  if is_taken { @home.folder.remove(name, durable: false) }
  @home.folder.save(name + pending_suffix, contents)
  StoredFile.of(name, contents)
}

// Puts sound pending copies in the place of damaged files. That has to be done before `next` merges
// one, since the damaged file would then be taken for later reports.
fn Store.mend_reports(self, next: Catalog) {
  for file in @pending_reports() {
    if not @home.folder.exists(file.name) or @is_final_readable_and_sound(file) { continue }
    contents = @read_pending_if_sound(file) catch problem {
      if next.months.any((_, stored) => stored.merged.has(file)) { fail problem }
      none
    }

    if contents is none { continue }
    @refuse_if_replaced()
    @home.folder.rename(file.name + pending_suffix, file.name)
  }
}

// Call this only after a commit, when the catalog that lists the new files and has dropped the old
// ones is safely on the disk.
pub fn Store.settle_reports(self) {
  claim before Store.remove_old_reports(_) { Store.confirm_reports returned _ }
  claim if succeeds { Store.confirm_reports returned _ }

  {
    @confirm_reports()
    @remove_old_reports()
  } catch io.Error(e) {
    fail Problem.disk(e)
  }
}

// Gives the listed files their final names, including any that an earlier change didn't get to.
fn Store.confirm_reports(self) {
  for file in @pending_reports() {
    if @home.folder.exists(file.name) { continue }
    @refuse_if_replaced()
    @home.folder.rename_new(file.name + pending_suffix, file.name)
  }
}

// The listed files that have a pending copy.
fn Store.pending_reports(self) -> List<StoredFile> {
  present = Set.of(@home.folder.list_names())
  @catalog.reports().filter(file => present.has(file.name + pending_suffix))
}

fn Store.remove_old_reports(self) { @remove_all(@spare_reports()) }

// In a store that has opened, unlisted reports are pending, merged or removed. They stay while a
// file that their month needs isn't sound, as they may be all that's left of it.
fn Store.spare_reports(self) -> List<Text> {
  by_month = @unlisted(@catalog).group_by(name => {
    catalog.parse_report_name(name.trim_suffix(pending_suffix))?.month
  })

  var spare = List<Text>()
  for found, names in by_month {
    month = found else continue
    needed = @catalog.months.get(month)?.files() else []
    if needed.all(file => @is_final_readable_and_sound(file)) { spare.extend(names) }
  }

  spare
}
