// What each command does to a store.
import time { YearMonth }
import ./catalog { Catalog, Month }
import ./intake { Inbox }
import ./names { Names }
import ./reports { Report, Roster }
import ./sheets
import ./store { Store }

// A CSV file that was handed in.
pub data Upload { name: Text, text: Text }

pub type Refusal = bad_upload(name: Text, mistake: intake.Mistake) | already_sealed(YearMonth)

pub data Sealed { facilities: Int, reported: Int }

// Sealing the same reports again succeeds, so that a command that was cut off can be repeated.
pub fn seal(folder: Path, month: YearMonth, facilities: Upload, uploads: [Upload]) -> Sealed {
  var names = Names.new()
  roster = intake.read_roster(facilities.text, edit names) catch mistake {
    fail Refusal.bad_upload(facilities.name, mistake)
  }

  received = read_reports(roster, uploads, edit names)
  sealed = Sealed {
    facilities: roster.size,
    reported: received.count(report => not report.counts.is_empty()),
  }

  contents = sheets.encode(reports.batch_of(roster, received), names)
  var opened = store.open_to_change(folder)
  var next = copy opened.catalog
  if next.months.get(month) is some(earlier) {
    if opened.read(earlier.batch) != contents { fail Refusal.already_sealed(month) }
  } else {
    batch = opened.write(catalog.file_name(month, 1, :batch), contents)
    next.months[month] = Month { revision: 1, batch }
  }

  finish(edit opened, next)
  sealed
}

fn read_reports(roster: Roster, uploads: [Upload], edit names: Names) -> List<Report> {
  var inbox = Inbox.new(roster)
  for upload in uploads {
    inbox.add_file(upload.text, edit names) catch mistake {
      fail Refusal.bad_upload(upload.name, mistake)
    }
  }

  inbox.into_reports()
}

// Every change ends here. It commits even if nothing has changed, since an earlier run may have
// been killed before its catalog was safely on the disk.
fn finish(edit opened: Store, take next: Catalog) {
  opened.commit(next)
  opened.remove_unlisted()
}
