// Notices a catalog that's older than the reports beside it, as after a backup has been restored.
import ../catalog { Catalog, NameParts, Removed, StoredFile }
import ../names { Names }
import ../sheets
import ./homes { OpenHome }

// Names the files of reports from changes that were saved, but that the catalog doesn't know of. A
// folder or an empty file holds no reports.
pub fn later_reports(home: OpenHome, saved: Catalog) -> List<Text> {
  listed = saved.file_names()
  home.folder.list_names().filter(name => {
    not listed.has(name)
      and catalog.parse_report_name(name) is some(parts)
      and home.stat(name) is some(stat)
      and stat.kind is :file
      and stat.size > 0
      and not was_dropped(home, saved, name, parts)
  })
}

// A merge or a removal that was cut off leaves such files, and a backup brings them back. The name
// alone doesn't tell, since names are given out again after an older state has been accepted.
fn was_dropped(home: OpenHome, saved: Catalog, name: Str, parts: NameParts) -> Bool {
  if saved.removed.get(parts.month) is some(gone) and parts.revision <= gone.revision {
    was_removed(home, name, parts.revision, gone)
  } else {
    was_merged(home, saved, name, parts)
  }
}

fn was_removed(home: OpenHome, name: Str, revision: Int, gone: Removed) -> Bool {
  recorded = gone.files.filter(file => catalog.parse_name(file.name)?.revision == revision)

  // An earlier version kept no record of the files that it merged.
  if recorded.is_empty() { return true }

  // A month may be removed because its files are damaged, and no report can be had from these.
  contents = home.read(name) catch _ { return true }
  var names = Names.new()
  recorded.has(StoredFile.of(name, contents)) or sheets.decode(contents, edit names) is none
}

fn was_merged(home: OpenHome, saved: Catalog, name: Str, parts: NameParts) -> Bool {
  stored = saved.months.get(parts.month) else return false
  file = stored.merged.first_where(each => each.name == name)
    else return stored.history_begins_after(parts.revision)
  file.matches(home.read(name))
}
