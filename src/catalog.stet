// What a store holds. Saving a new catalog is what makes a change happen.
import bytes { Bytes }
import crc
import time { YearMonth }
import ./planner { Prospect }
import ./questions { Questions }
import ./shapes { Shape }

pub type Catalog {
  pub readonly allowance: Size,
  pub readonly months: Map<YearMonth, Month> = Map(),
  pub readonly summaries: List<Summary> = [],  // The candidates that were chosen.
}
  claim @summaries.sum(summary => summary.file.size) <= @allowance

pub Catalog is Bytes { is_saved = true }

pub data Month {
  revision: Int,  // Goes up with each file of reports, so a name in use is never written again.
  batch: StoredFile,
  candidates: List<Summary>,       // Each summary that could be built from the batch.
  patches: List<StoredFile> = [],  // The differences that resubmissions have made to the batch.
}

// A month's batch, rolled up to a shape.
pub data Summary { month: YearMonth, shape: Shape, file: StoredFile }

pub data StoredFile { name: Text, size: Size, checksum: u32 }

pub fn StoredFile.of(take name: Text, contents: [u8]) -> StoredFile {
  StoredFile { name, size: contents.size, checksum: crc.crc32(0, contents) }
}

pub fn StoredFile.matches(self, contents: [u8]) -> Bool {
  contents.size == @size and crc.crc32(0, contents) == @checksum
}

pub table FileKind | suffix: Str {
  batch            | ".batch"
  patch            | ".patch"
  summary          | ".summary"
}

pub fn file_name(month: YearMonth, label: Str, kind: FileKind) -> Text {
  "{month}.{label}{kind.suffix}"
}

pub fn Catalog.new(allowance: Size) -> Catalog { Catalog { allowance } }

// Gives a month a new batch. The summaries of its old one no longer apply.
pub fn Catalog.put_batch(edit self, month: YearMonth, take stored: Month) {
  @summaries.retain(summary => summary.month != month)
  @months[month] = stored
}

pub fn Catalog.add_patch(edit self, month: YearMonth, take patch: StoredFile) {
  require @months.has(month)

  edit stored = @months[month]
  stored.revision += 1
  stored.patches.push(patch)
}

pub fn Catalog.choose_summaries(edit self, asked: Questions, allowance: Size) {
  picks = planner.plan(@prospects(asked), allowance)
  @allowance = allowance
  @summaries = picks
}

// The newest month comes first, so it wins ties. It's expected to get the questions that have been
// asked about any month, or it would have no summaries just when it's most wanted.
fn Catalog.prospects(self, asked: Questions) -> List<Prospect> {
  newest = @months.keys().max()
  @months.keys().sorted().reversed().map(month => Prospect {
    batch_size: @months[month].batch.size,
    candidates: @months[month].candidates,
    demand: if month == newest { asked.about_any_month() } else { asked.about(month) },
  })
}

pub fn Catalog.smallest_summary(self, month: YearMonth, needed: Shape) -> Summary? {
  claim if result is some(chosen) {
    @summaries.has(chosen) and chosen.month == month and chosen.shape.retains(needed)
  }

  claim every other in @summaries {
    if other.month == month and other.shape.retains(needed) {
      result is some(chosen) and chosen.file.size <= other.file.size
    }
  }

  suitable = @summaries.filter(summary => summary.month == month and summary.shape.retains(needed))
  suitable.min_by(summary => summary.file.size)
}

pub fn Catalog.summary_bytes(self) -> Int { @summaries.sum(summary => Int(summary.file.size)) }

pub fn Catalog.file_names(self) -> Set<Text> {
  var names = Set.of(@summaries.map(summary => summary.file.name))
  for _, month in @months {
    names.add(month.batch.name)
    for patch in month.patches { names.add(patch.name) }
  }

  names
}
