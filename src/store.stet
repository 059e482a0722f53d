// Opens a store, and commits changes to it. Files of cells are written once and never changed, and
// the catalog says which of them count, so a crash leaves either the old state or the new one.
import bytes { Bytes }
import crc
import file_changes { SaveOptions }
import file_trees
import io
import system { Disk }
import time { YearMonth }
import ./catalog { Catalog, StoredFile, Summary }
import ./cells { Cell }
import ./names { Names }
import ./questions { Questions }
import ./shapes { Shape }
import ./sheets
import ./store/homes { Home, OpenHome }
import ./store/older_catalogs { later_reports }
import ./turns

part store/question_file, store/reading, store/report_files

const catalog_name = "catalog"

pub type Problem =
  | not_a_store
  | not_empty
  | damaged(Text)
  | damaged_questions
  | older_catalog(later_reports: List<Text>)
  | replaced
  | disk(io.Error)
  | in_doubt(io.Error)

// An open store. Readers share it, and a command that changes it has it alone.
pub type Store {
  home: OpenHome,
  lock: io.Lock,
  catalog_bytes: List<u8>,  // As this command last read or saved them.
  pub readonly catalog: Catalog,
}

pub fn create(home: Home, empty: Catalog) {
  io.make_folders(home.path)
  opened = home.open()
  _lock = turns.wait(opened.folder, is_change: true)
  if not opened.folder.list_names().all(name => file_trees.is_unfinished(name)) {
    fail Problem.not_empty
  }

  contents = with_checksum(empty)
  opened.folder.save_new(catalog_name, contents) catch io.Error { reason: :exists, .. } {
    fail Problem.replaced
  }
}

pub fn open_to_read(home: Home) -> Store { open(home, is_change: false) }

pub fn open_to_change(home: Home) -> Store { open(home, is_change: true) }

// Fails if the store has been replaced, or its catalog is older than its reports, and for nothing
// else.
pub fn refuse_other_store(home: Home) {
  _opened = open_to_read(home) catch failure {
    if failure is Problem(problem) and problem is :replaced | :older_catalog(_) { fail problem }
    return
  }
}

fn open(home: Home, is_change: Bool) -> Store {
  claim if succeeds { last later_reports returned later and later.is_empty() }

  open_home = home.open()
  lock = turns.wait(open_home.folder, is_change)
  catalog_bytes = open_home.read_unless_missing(catalog_name) else fail Problem.not_a_store
  saved = checked<Catalog>(catalog_bytes) else fail Problem.damaged(catalog_name)
  opened = Store { home: open_home, lock, catalog_bytes, catalog: saved }
  later = later_reports(opened.home, opened.catalog)
  if later.is_empty() { return opened }
  fail if opened.has_same_catalog() { Problem.older_catalog(later) } else { Problem.replaced }
}

// Fails if the path leads to another folder now, or if another store's catalog or reports have been
// copied into this one. A copy takes no lock, so ask just before each step that could harm it.
pub fn Store.refuse_if_replaced(self) {
  is_as_opened = {
    @home.is_still_at_its_path()
      and later_reports(@home, @catalog).is_empty()
      and @has_same_catalog()
  } catch io.Error(e) {
    fail Problem.disk(e)
  }

  if not is_as_opened { fail Problem.replaced }
}

fn Store.has_same_catalog(self) -> Bool {
  @home.read_unless_missing(catalog_name) == @catalog_bytes
}

// Writes a summary that the catalog already lists, and so has made room for.
pub fn Store.write_summary(self, summary: Summary, contents: [u8]) {
  if not summary.file.matches(contents) { panic("a summary didn't come out as it was measured") }

  // A damaged copy goes first, as there may not be room for both.
  @home.folder.remove(summary.file.name) catch e { fail Problem.disk(e) }
  @home.folder.save(summary.file.name, contents) catch e { fail Problem.disk(e) }
}

// Summaries that `next` drops are removed before it's saved, so that those on the disk are within
// the allowance at every moment.
pub fn Store.commit(edit self, take next: Catalog) {
  @mend_reports(next)
  @remove_all(@unlisted(next).filter(name => {
    catalog.parse_name(name)?.kind is some(:summary(_)) or file_trees.is_unfinished(name)
  }))

  // A save can fail after the new file has taken the old one's place.
  contents = with_checksum(next)
  @save_catalog(contents) catch io.Error(e) { fail Problem.in_doubt(e) }
  @catalog_bytes = contents
  @catalog = next
}

// Syncing the new file can take long, so the old one is looked at after that.
fn Store.save_catalog(self, contents: [u8]) {
  file_changes.with_uncommitted_file_in(
    @home.folder,
    catalog_name,
    SaveOptions { mode: 0o666 },
    draft => {
      if Disk.write_at(draft.file, 0, contents) is :failed(reason) {
        fail @home.folder.error(catalog_name, reason)
      }

      if Disk.sync(draft.file, true) is :failed(reason) {
        fail @home.folder.error(catalog_name, reason)
      }

      @refuse_if_replaced()
      draft.commit_unsynced()
    },
  )

  @home.folder.sync() catch e { fail @home.folder.error(catalog_name, e.reason) }
}

fn Store.unlisted(self, listing: Catalog) -> List<Text> {
  listed = listing.file_names()
  @home.folder.list_names().filter(name => not listed.has(name))
}

// The store is checked after the names were chosen, so none is of a file that a copy has added.
fn Store.remove_all(self, unwanted: [Text]) {
  if unwanted.is_empty() { return }

  @refuse_if_replaced()
  for name in unwanted { @home.folder.remove(name, durable: false) }
  @home.folder.sync()
}

fn with_checksum<T: Bytes<bytes.Anywhere>>(value: T) -> List<u8> {
  var saved = bytes.encode(value)
  saved.put_le32(crc.crc32(0, saved))
  saved
}

fn checked<T: Bytes<bytes.Anywhere>>(saved: [u8]) -> T? {
  body = try saved.slice(0, saved.size - 4)
  if saved.le32(body.size) != crc.crc32(0, body) { return none }
  bytes.try_decode<T>(body)
}
