// What a store holds. Saving a new catalog is what makes a change happen.
import bytes { Bytes }
import crc
import time { YearMonth }
import ./shapes { Shape }

pub data Catalog { months: Map<YearMonth, Month> = Map() }

pub Catalog is Bytes { is_saved = true }

pub data Month {
  revision: Int,  // Goes up with each file of reports, so a name in use is never written again.
  batch: StoredFile,
  patches: List<StoredFile> = [],  // The differences that resubmissions have made to the batch.
}

// A month's batch, rolled up to a shape.
pub data Summary { month: YearMonth, shape: Shape, file: StoredFile }

pub data StoredFile { name: Text, size: Size, checksum: u32 }

pub fn StoredFile.of(take name: Text, contents: [u8]) -> StoredFile {
  StoredFile { name, size: contents.size, checksum: crc.crc32(0, contents) }
}

pub fn StoredFile.matches(self, contents: [u8]) -> Bool {
  contents.size == @size and crc.crc32(0, contents) == @checksum
}

pub table FileKind | suffix: Str {
  batch            | ".batch"
  patch            | ".patch"
}

pub fn file_name(month: YearMonth, revision: Int, kind: FileKind) -> Text {
  "{month}.{revision}{kind.suffix}"
}

pub fn Catalog.file_names(self) -> Set<Text> {
  var names = Set<Text>()
  for _, month in @months {
    names.add(month.batch.name)
    for patch in month.patches { names.add(patch.name) }
  }

  names
}
