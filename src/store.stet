// The store's folder. Files of cells are written once and never changed, and the catalog says which
// of them count, so a crash leaves either the old state or the new one.
import bytes { Bytes }
import crc
import file_changes { SaveOptions }
import file_trees
import io
import system { Disk }
import time { YearMonth }
import ./catalog { Catalog, StoredFile, Summary }
import ./cells { Cell }
import ./names { Names }
import ./sheets
import ./questions { Questions }
import ./shapes { Shape }
import ./store/homes { Home, OpenHome }
import ./store/older_catalogs { later_reports }
import ./turns

part store/question_file, store/reading

const catalog_name = "catalog"

// A file of reports has this after its name until a catalog that lists it is safely on the disk. So
// a change that was never saved leaves no file under its final name.
const pending_suffix = ".pending"

pub type Problem =
  | not_a_store
  | not_empty
  | damaged(Text)
  | damaged_questions
  | older_catalog(later_reports: List<Text>)
  | replaced
  | disk(io.Error)
  | in_doubt(io.Error)

// An open store. Readers share it, and a command that changes it has it alone.
pub type Store {
  home: OpenHome,
  lock: io.Lock,
  catalog_bytes: List<u8>,  // As this command last read or saved them.
  pub readonly catalog: Catalog,
}

pub fn create(home: Home, empty: Catalog) {
  io.make_folders(home.path)
  opened = home.open()
  _lock = turns.wait(opened.folder, is_change: true)
  if not opened.folder.list_names().all(name => file_trees.is_unfinished(name)) {
    fail Problem.not_empty
  }

  opened.folder.save_new(
    catalog_name,
    with_checksum(empty),
  ) catch io.Error { reason: :exists, .. } {
    fail Problem.replaced
  }
}

pub fn open_to_read(home: Home) -> Store { open(home, is_change: false) }

pub fn open_to_change(home: Home) -> Store { open(home, is_change: true) }

// Fails if the store has been replaced, or its catalog is older than its reports, and for nothing
// else.
pub fn refuse_other_store(home: Home) {
  _opened = open_to_read(home) catch failure {
    if failure is Problem(problem) and problem is :replaced | :older_catalog(_) { fail problem }
    return
  }
}

fn open(home: Home, is_change: Bool) -> Store {
  claim if succeeds { last later_reports returned later and later.is_empty() }

  open_home = home.open()
  lock = turns.wait(open_home.folder, is_change)
  catalog_bytes = open_home.read_unless_missing(catalog_name) else fail Problem.not_a_store
  saved = checked<Catalog>(catalog_bytes) else fail Problem.damaged(catalog_name)
  opened = Store { home: open_home, lock, catalog_bytes, catalog: saved }
  later = later_reports(opened.home, opened.catalog)
  if later.is_empty() { return opened }
  fail if opened.has_same_catalog() { Problem.older_catalog(later) } else { Problem.replaced }
}

// Fails if the path leads to another folder now, or if another store's catalog or reports have been
// copied into this one. A copy takes no lock, so ask just before each step that could harm it.
pub fn Store.refuse_if_replaced(self) {
  is_as_opened = {
    @home.is_still_at_its_path()
      and later_reports(@home, @catalog).is_empty()
      and @has_same_catalog()
  } catch io.Error(e) {
    fail Problem.disk(e)
  }

  if not is_as_opened { fail Problem.replaced }
}

fn Store.has_same_catalog(self) -> Bool {
  @home.read_unless_missing(catalog_name) == @catalog_bytes
}

// Writes a file of reports, which only counts once a catalog that lists it has been committed.
pub fn Store.write_cells(self, take name: Text, all: [Cell], names: Names) -> StoredFile {
  contents = sheets.encode(all, names)

  // Anything that had the final name would be in this file's way.
  is_taken = @home.folder.exists(name)
  @refuse_if_replaced()
  if is_taken { @home.folder.remove(name, durable: false) }
  @home.folder.save(name + pending_suffix, contents)
  StoredFile.of(name, contents)
}

// Writes a summary that the catalog already lists, and so has made room for.
pub fn Store.write_summary(self, summary: Summary, contents: [u8]) {
  if not summary.file.matches(contents) { panic("a summary didn't come out as it was measured") }

  // A damaged copy goes first, as there may not be room for both.
  @home.folder.remove(summary.file.name) catch e { fail Problem.disk(e) }
  @home.folder.save(summary.file.name, contents) catch e { fail Problem.disk(e) }
}

// Summaries that `next` drops are removed before it's saved, so that those on the disk are within
// the allowance at every moment.
pub fn Store.commit(edit self, take next: Catalog) {
  @mend_reports(next)
  @remove_all(@unlisted(next).filter(name => {
    catalog.parse_name(name)?.kind is some(:summary(_)) or file_trees.is_unfinished(name)
  }))

  // A save can fail after the new file has taken the old one's place.
  contents = with_checksum(next)
  @save_catalog(contents) catch io.Error(e) { fail Problem.in_doubt(e) }
  @catalog_bytes = contents
  @catalog = next
}

// Syncing the new file can take long, so the old one is looked at after that.
fn Store.save_catalog(self, contents: [u8]) {
  file_changes.with_uncommitted_file_in(
    @home.folder,
    catalog_name,
    SaveOptions { mode: 0o666 },
    draft => {
      if Disk.write_at(draft.file, 0, contents) is :failed(reason) {
        fail @home.folder.error(catalog_name, reason)
      }

      if Disk.sync(draft.file, true) is :failed(reason) {
        fail @home.folder.error(catalog_name, reason)
      }

      @refuse_if_replaced()
      draft.commit_unsynced()
    },
  )

  @home.folder.sync() catch e { fail @home.folder.error(catalog_name, e.reason) }
}

// Puts sound pending copies in the place of damaged files. That has to be done before `next` merges
// one, since the damaged file would then be taken for later reports.
fn Store.mend_reports(self, next: Catalog) {
  for file in @pending_reports() {
    if not @home.folder.exists(file.name) or @is_final_readable_and_sound(file) { continue }
    contents = @read_pending_if_sound(file) catch problem {
      if next.months.any((_, stored) => stored.merged.has(file)) { fail problem }
      none
    }

    if contents is none { continue }
    @refuse_if_replaced()
    @home.folder.rename(file.name + pending_suffix, file.name)
  }
}

// Gives the listed files their final names, including any that an earlier change didn't get to.
pub fn Store.confirm_reports(self) {
  {
    for file in @pending_reports() {
      if @home.folder.exists(file.name) { continue }
      @refuse_if_replaced()
      @home.folder.rename_new(file.name + pending_suffix, file.name)
    }
  } catch io.Error(e) {
    fail Problem.disk(e)
  }
}

// The listed files that have a pending copy.
fn Store.pending_reports(self) -> List<StoredFile> {
  present = Set.of(@home.folder.list_names())
  @catalog.reports().filter(file => present.has(file.name + pending_suffix))
}

// Call this only after a commit, when the catalog that has dropped them is safely on the disk, and
// once the files that it lists have their final names.
pub fn Store.remove_old_reports(self) {
  @remove_all(@spare_reports()) catch io.Error(e) { fail Problem.disk(e) }
}

// In a store that has opened, unlisted reports are pending, merged or removed. They stay while a
// file that their month needs isn't sound, as they may be all that's left of it.
fn Store.spare_reports(self) -> List<Text> {
  by_month = @unlisted(@catalog).group_by(name => {
    catalog.parse_report_name(name.trim_suffix(pending_suffix))?.month
  })

  var spare = List<Text>()
  for found, names in by_month {
    month = found else continue
    needed = @catalog.months.get(month)?.files() else []
    if needed.all(file => @is_final_readable_and_sound(file)) { spare.extend(names) }
  }

  spare
}

fn Store.unlisted(self, listing: Catalog) -> List<Text> {
  listed = listing.file_names()
  @home.folder.list_names().filter(name => not listed.has(name))
}

// The store is checked after the names were chosen, so none is of a file that a copy has added.
fn Store.remove_all(self, unwanted: [Text]) {
  if unwanted.is_empty() { return }

  @refuse_if_replaced()
  for name in unwanted { @home.folder.remove(name, durable: false) }
  @home.folder.sync()
}

fn with_checksum<T: Bytes<bytes.Anywhere>>(value: T) -> List<u8> {
  var saved = bytes.encode(value)
  saved.put_le32(crc.crc32(0, saved))
  saved
}

fn checked<T: Bytes<bytes.Anywhere>>(saved: [u8]) -> T? {
  body = try saved.slice(0, saved.size - 4)
  if saved.le32(body.size) != crc.crc32(0, body) { return none }
  bytes.try_decode<T>(body)
}
