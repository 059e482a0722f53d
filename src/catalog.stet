// What a store holds. Saving a new catalog is what makes a change happen.
import bytes { Bytes }
import crc
import time { YearMonth }
import ./planner { Prospect }
import ./questions { Questions }
import ./shapes { Shape }

pub type Catalog {
  pub readonly allowance: Size,
  pub readonly months: Map<YearMonth, Month> = Map(),
  pub readonly summaries: List<Summary> = [],             // The candidates that were chosen.
  pub readonly removed: Map<YearMonth, Removed> = Map(),  // A month stays here if it's resealed.
}
  claim @summaries.sum(summary => summary.file.size) <= @allowance
  // No summary is of another month, or of a batch that has been replaced.
  claim every summary in @summaries {
    @months.get(summary.month) is some(stored) and stored.candidates.has(summary)
  }
  claim every month, stored in @months { stored.is_all_of(month) }

pub Catalog is Bytes { is_saved = true }

pub data Month {
  revision: Int,  // Goes up with each file of reports, so a name in use is never written again.
  batch: StoredFile,
  candidates: List<Summary>,       // Each summary that could be built from the batch.
  patches: List<StoredFile> = [],  // The differences that resubmissions have made to the batch.
  merged: List<StoredFile> = [],   // The earlier files of reports that went into the batch.
}

// The files of reports that the month's totals need.
pub fn Month.files(self) -> List<StoredFile> { [@batch] + @patches }

// There's one for each revision since the month was sealed, unless it was merged before `merged`
// was kept.
pub fn Month.history(self) -> List<StoredFile> { @merged + @files() }

pub fn Month.history_begins_after(self, revision: Int) -> Bool {
  revision <= @revision - @history().size
}

pub fn Month.is_all_of(self, month: YearMonth) -> Bool {
  @candidates.all(summary => summary.month == month)
}

// A removed month's last revision, and its files of reports from each time that it was sealed. A
// file that was damaged is there both as it was written and as it was found.
pub data Removed { revision: Int = 0, files: List<StoredFile> = [] }

// A month's batch, rolled up to a shape.
pub data Summary { month: YearMonth, shape: Shape, file: StoredFile }

pub data StoredFile { name: Text, size: Size, checksum: u32 }

pub fn StoredFile.of(take name: Text, contents: [u8]) -> StoredFile {
  StoredFile { name, size: contents.size, checksum: crc.crc32(0, contents) }
}

pub fn StoredFile.matches(self, contents: [u8]) -> Bool {
  contents.size == @size and crc.crc32(0, contents) == @checksum
}

pub type FileKind = batch | patch | summary(Shape)

pub fn file_name(month: YearMonth, revision: Int, kind: FileKind) -> Text {
  match kind {
    :batch => "{month}.{revision}.batch"
    :patch => "{month}.{revision}.patch"
    :summary(shape) => "{month}.{revision}.{shape.name()}.summary"
  }
}

pub data NameParts { month: YearMonth, revision: Int, kind: FileKind }

// Returns none unless a store could have given a file this very name.
pub fn parse_name(name: Str) -> NameParts? {
  parts = name.split('.').list()
  month = try YearMonth.parse(try parts.get(0))
  revision = try (try parts.get(1)).to_int()
  if revision < 1 { return none }
  kinds = [FileKind.batch, :patch] + shapes.summary_shapes().map(shape => FileKind.summary(shape))
  kind = try kinds.first_where(each => file_name(month, revision, each) == name)
  NameParts { month, revision, kind }
}

pub fn parse_report_name(name: Str) -> NameParts? {
  parts = try parse_name(name)
  if parts.kind is :summary(_) { none } else { parts }
}

pub fn Catalog.new(allowance: Size) -> Catalog { Catalog { allowance } }

// Whether the allowance and the other months are as they were. The chosen summaries may differ.
pub spec fn Catalog.keeps_all_but(self, earlier: Catalog, changed: YearMonth) -> Bool {
  @allowance == earlier.allowance and every month: YearMonth {
    month == changed or @months.get(month) == earlier.months.get(month)
  }
}

// Gives a month a new batch. The summaries of its old one no longer apply.
pub fn Catalog.put_batch(edit self, month: YearMonth, take stored: Month) {
  proved require stored.is_all_of(month)
  claim @months.get(month) == old stored and @keeps_all_but(old self, month)

  @summaries.retain(summary => summary.month != month)
  @months[month] = stored
}

// `damaged` describes what the month's damaged files have become.
pub fn Catalog.remove_month(edit self, month: YearMonth, damaged: [StoredFile]) {
  require @months.has(month)
  claim not @months.has(month) and @removed.has(month) and @keeps_all_but(old self, month)

  edit gone = @removed.get_or_insert(month, Removed {})
  gone.revision = @months[month].revision
  gone.files.append(@months[month].history() + damaged)
  @summaries.retain(summary => summary.month != month)
  _ = @months.swap_remove(month)
}

// A resealed month's files get new names, so that they can't be taken for those that were removed.
pub fn Catalog.first_revision(self, month: YearMonth) -> Int {
  if @removed.get(month) is some(gone) { gone.revision + 1 } else { 1 }
}

pub fn Catalog.add_patch(edit self, month: YearMonth, take patch: StoredFile) {
  require @months.has(month)

  edit stored = @months[month]
  stored.revision += 1
  stored.patches.push(patch)
}

pub fn Catalog.choose_summaries(edit self, asked: Questions, allowance: Size) {
  claim @allowance == allowance and identical(@months, old @months)
  claim @summaries == planner.plan((old self).prospects(asked), allowance)

  picks = planner.plan(@prospects(asked), allowance)
  @allowance = allowance
  @summaries = picks
}

// The newest month comes first, so it wins ties. It's expected to get the questions that have been
// asked about any month, or it would have no summaries just when it's most wanted.
fn Catalog.prospects(self, asked: Questions) -> List<Prospect> {
  claim result.size == @months.size
  claim every at, month in @newest_first() {
    result[at].batch_size == @months[month].batch.size
      and result[at].candidates == @months[month].candidates
      and every needed: Shape {
        (result[at].demand.get(needed) else 0)
          == if at == 0 { asked.times_in_all(needed) } else { asked.times(month, needed) }
      }
  }

  months = @newest_first()
  months.map(month => Prospect {
    batch_size: @months[month].batch.size,
    candidates: @months[month].candidates,
    demand: if month == months[0] { asked.about_any_month() } else { asked.about(month) },
  })
}

fn Catalog.newest_first(self) -> List<YearMonth> {
  claim result.size == @months.size
    and every month: YearMonth { result.has(month) == @months.has(month) }
  claim every newer in 0..result.size {
    every older in newer + 1..result.size { result[older] < result[newer] }
  }

  @months.keys().sorted().reversed()
}

pub fn Catalog.smallest_summary(self, month: YearMonth, needed: Shape) -> Summary? {
  claim if result is some(chosen) {
    @summaries.has(chosen) and chosen.month == month and chosen.shape.retains(needed)
  }

  claim every other in @summaries {
    if other.month == month and other.shape.retains(needed) {
      result is some(chosen) and chosen.file.size <= other.file.size
    }
  }

  suitable = @summaries.filter(summary => summary.month == month and summary.shape.retains(needed))
  suitable.min_by(summary => summary.file.size)
}

pub fn Catalog.summary_bytes(self) -> Int { @summaries.sum(summary => Int(summary.file.size)) }

pub fn Catalog.file_names(self) -> Set<Text> {
  Set.of(@reports().map(file => file.name) + @summaries.map(summary => summary.file.name))
}

pub fn Catalog.reports(self) -> List<StoredFile> {
  var files = List<StoredFile>()
  for _, month in @months { files.append(month.files()) }
  files
}
