// The store's folder. Files of cells are written once and never changed, and the catalog says which
// of them count, so a crash leaves either the old state or the new one.
import bytes { Bytes }
import crc
import file_trees
import io
import time { YearMonth }
import ./catalog { Catalog, StoredFile, Summary }
import ./cells { Cell }
import ./names { Names }
import ./sheets
import ./questions { Questions }
import ./shapes { Shape }

const catalog_name = "catalog"
const questions_name = "questions"

// An empty folder that a change keeps locked, and that readers only pass through. So a change waits
// just for the readers that came before it, where it could otherwise wait forever for a gap.
const gate_name = ".gate"

// A file of reports has this after its name until a catalog that lists it is safely on the disk. So
// a change that was never saved leaves no file under its final name.
const pending_suffix = ".pending"

pub type Problem =
  | not_a_store
  | not_empty
  | damaged(Text)
  | damaged_questions
  | older_catalog(later_reports: List<Text>)
  | disk(io.Error)
  | in_doubt(io.Error)

// An open store. Readers share it, and a command that changes it has it alone.
pub type Store { folder: Path, lock: io.Lock, gate: io.Lock?, pub readonly catalog: Catalog }

pub fn create(folder: Path, empty: Catalog) {
  io.make_folders(folder)
  _lock = io.lock("{folder}/")
  if not io.list_names(folder).all(name => file_trees.is_unfinished(name)) {
    fail Problem.not_empty
  }

  io.save("{folder}/{catalog_name}", with_checksum(empty))
}

pub fn open_to_read(folder: Path) -> Store {
  pass_gate(folder)
  open(folder, gate: none)
}

// A store has no gate until its first change.
fn pass_gate(folder: Path) {
  gate = io.lock("{folder}/{gate_name}/", shared: true) catch io.Error { reason: :missing, .. } {
    return
  }

  _ = take gate
}

pub fn open_to_change(folder: Path) -> Store {
  if not io.exists("{folder}/{catalog_name}") { fail Problem.not_a_store }
  if not io.exists("{folder}/{gate_name}") {
    refuse_older_catalog(folder)  // Such a folder is left just as it is.
    io.make_folders("{folder}/{gate_name}", durable: false)
  }

  open(folder, gate: io.lock("{folder}/{gate_name}/"))
}

// Fails if the folder is a store whose catalog is older than its reports, and for nothing else.
pub fn refuse_older_catalog(folder: Path) {
  _opened = open_to_read(folder) catch failure {
    if failure is Problem(problem) and problem is :older_catalog(_) { fail problem }
    return
  }
}

fn open(folder: Path, take gate: io.Lock?) -> Store {
  claim if succeeds { last Store.later_reports returned later and later.is_empty() }

  opened = {
    lock = io.lock("{folder}/", shared: gate is none)
    saved = io.read("{folder}/{catalog_name}")
    Store {
      folder,
      lock,
      gate,
      catalog: checked<Catalog>(saved) else fail Problem.damaged(catalog_name),
    }
  } catch io.Error { reason: :missing, .. } {
    fail Problem.not_a_store
  }

  later = opened.later_reports()
  if not later.is_empty() { fail Problem.older_catalog(later) }
  opened
}

// Names the files of reports from changes that were saved, but that the catalog doesn't know of. A
// folder or an empty file holds no reports.
fn Store.later_reports(self) -> List<Text> {
  listed = @catalog.file_names()
  io.list_names(@folder).filter(name => {
    not listed.has(name)
      and catalog.parse_report_name(name) is some(parts)
      and io.stat("{@folder}/{name}") is some(stat)
      and stat.kind is :file
      and stat.size > 0
      and not @was_dropped(name, parts)
  })
}

// A merge or a removal that was cut off leaves such files, and a backup brings them back. The name
// alone doesn't tell, since names are given out again after an older state has been accepted.
fn Store.was_dropped(self, name: Str, parts: catalog.NameParts) -> Bool {
  if @catalog.removed.get(parts.month) is some(gone) and parts.revision <= gone.revision {
    @was_removed(name, parts.revision, gone)
  } else {
    @was_merged(name, parts)
  }
}

fn Store.was_removed(self, name: Str, revision: Int, gone: catalog.Removed) -> Bool {
  recorded = gone.files.filter(file => catalog.parse_name(file.name)?.revision == revision)

  // An earlier version kept no record of the files that it merged.
  if recorded.is_empty() { return true }

  // A month may be removed because its files are damaged, and no report can be had from these.
  contents = io.read("{@folder}/{name}") catch _ { return true }
  var names = Names.new()
  recorded.has(StoredFile.of(name, contents)) or sheets.decode(contents, edit names) is none
}

fn Store.was_merged(self, name: Str, parts: catalog.NameParts) -> Bool {
  stored = @catalog.months.get(parts.month) else return false
  file = stored.merged.first_where(each => each.name == name)
    else return stored.history_begins_after(parts.revision)
  file.matches(io.read("{@folder}/{name}"))
}

// Returns a file's contents, which are those that the catalog recorded.
pub fn Store.read(self, file: StoredFile) -> List<u8> {
  contents = @read_if_present(file.name)
    else @read_if_present(file.name + pending_suffix)
    else fail Problem.damaged(file.name)
  if not file.matches(contents) { fail Problem.damaged(file.name) }
  contents
}

fn Store.read_if_present(self, name: Str) -> List<u8>? {
  io.read("{@folder}/{name}") catch e {
    if e.reason is :missing { return none }
    fail Problem.disk(e)
  }
}

pub fn Store.read_cells(self, file: StoredFile, edit names: Names) -> List<Cell> {
  sheets.decode(@read(file), edit names) else fail Problem.damaged(file.name)
}

// A file that can't be read, for whatever reason, is of no more use than a damaged one.
pub fn Store.has_intact(self, file: StoredFile) -> Bool {
  _ = @read(file) catch _ { return false }
  true
}

// Describes each of a month's files of reports that can be read, but isn't as it was written.
pub fn Store.damaged_copies(self, stored: catalog.Month) -> List<StoredFile> {
  ([stored.batch] + stored.patches).filter_map(file => {
    contents = io.read("{@folder}/{file.name}") catch _ { return none }
    if file.matches(contents) { none } else { StoredFile.of(file.name, contents) }
  })
}

// Writes a file of reports, which only counts once a catalog that lists it has been committed.
pub fn Store.write_cells(self, take name: Text, all: [Cell], names: Names) -> StoredFile {
  contents = sheets.encode(all, names)

  // Anything that had the final name would be read in place of this file.
  io.remove("{@folder}/{name}", durable: false)
  pending = name + pending_suffix
  io.save("{@folder}/{pending}", contents)
  StoredFile.of(name, contents)
}

// Writes a summary that the catalog already lists, and so has made room for.
pub fn Store.write_summary(self, summary: Summary, contents: [u8]) {
  if not summary.file.matches(contents) { panic("a summary didn't come out as it was measured") }

  // A damaged copy goes first, as there may not be room for both.
  io.remove("{@folder}/{summary.file.name}") catch e { fail Problem.disk(e) }
  io.save("{@folder}/{summary.file.name}", contents) catch e { fail Problem.disk(e) }
}

// Summaries that `next` drops are removed before it's saved, so that those on the disk are within
// the allowance at every moment.
pub fn Store.commit(edit self, take next: Catalog) {
  @remove_unlisted(
    next,
    name => catalog.parse_name(name)?.kind is some(:summary(_)) or file_trees.is_unfinished(name),
  )

  // A save can fail after the new file has taken the old one's place.
  io.save("{@folder}/{catalog_name}", with_checksum(next)) catch e { fail Problem.in_doubt(e) }
  @catalog = next
}

// Gives the listed files their final names, including any that an earlier change didn't get to.
pub fn Store.confirm_reports(self) {
  {
    listed = @catalog.report_names()
    present = io.list_names(@folder)
    for pending in present {
      name = pending.strip_suffix(pending_suffix) else continue
      if listed.has(name) and not present.has(name) {
        io.rename("{@folder}/{pending}", "{@folder}/{name}")
      }
    }
  } catch e {
    fail Problem.disk(e)
  }
}

// Call this only after a commit, when the catalog that has dropped them is safely on the disk, and
// once the files that it lists have their final names.
pub fn Store.remove_old_reports(self) {
  @remove_unlisted(@catalog, name => @is_spare_report(name)) catch e { fail Problem.disk(e) }
}

// In a store that has opened, unlisted reports are pending, merged or removed. They stay while a
// sealed month's batch is missing, as they may be all that's left of it.
fn Store.is_spare_report(self, unlisted: Str) -> Bool {
  parts = catalog.parse_report_name(unlisted.trim_suffix(pending_suffix)) else return false
  stored = @catalog.months.get(parts.month) else return true
  io.exists("{@folder}/{stored.batch.name}")
}

fn Store.remove_unlisted(self, listing: Catalog, may_remove: fn(Str) -> Bool fails io.Error) {
  listed = listing.file_names()
  for name in io.list_names(@folder) {
    if not listed.has(name) and may_remove(name) { io.remove("{@folder}/{name}") }
  }
}

pub fn Store.questions(self) -> Questions {
  saved = io.read("{@folder}/{questions_name}") catch io.Error { reason: :missing, .. } {
    return Questions {}
  }

  questions_in(saved)
}

// Readers call this too. They share the store's lock, and take turns at this one file.
pub fn Store.record_question(self, months: [YearMonth], needed: Shape) {
  io.update("{@folder}/{questions_name}", contents => {
    var asked = if contents is some(saved) { questions_in(saved) } else { Questions {} }
    asked.record(months, needed)
    with_checksum(asked)
  }) catch io.Error(e) {
    fail Problem.disk(e)
  }
}

fn questions_in(saved: [u8]) -> Questions {
  checked<Questions>(saved) else fail Problem.damaged_questions
}

fn with_checksum<T: Bytes<bytes.Anywhere>>(value: T) -> List<u8> {
  var saved = bytes.encode(value)
  saved.put_le32(crc.crc32(0, saved))
  saved
}

fn checked<T: Bytes<bytes.Anywhere>>(saved: [u8]) -> T? {
  body = try saved.slice(0, saved.size - 4)
  if saved.le32(body.size) != crc.crc32(0, body) { return none }
  bytes.try_decode<T>(body)
}
