// The file format for a list of cells. Each file has the names that it uses, so a summary can
// answer a question by itself.
import bytes { Bytes }
import ./cells { Cell, Tally }
import ./names { Name, Names }
import ./shapes { Key, Place, Subject }

data Sheet { places: List<Text>, items: List<Text>, rows: List<Row> }

Sheet is Bytes { is_saved = true }

// One place's cells, by column. `path` has positions in `places`, starting with the region's.
data Row { path: List<u32>, subjects: List<u32>, used: List<i128>, facilities: List<Int> }

// The codes in `subjects`. Items are numbered from `first_item_code`, in the order of `items`.
const roster_code = 0
const all_items_code = 1
const first_item_code = 2

// Names and cells are sorted, so the bytes don't depend on the order of `all` or on the names'
// numbers. A summary that's built again therefore has the size that was planned for it.
pub fn encode(all: [Cell], names: Names) -> List<u8> {
  by_place = all.group_by(cell => cell.key.place)
  var place_names = Set<Name>(), item_names = Set<Name>()
  for place, _ in by_place { place_names.extend(place.path()) }
  for cell in all {
    if cell.key.subject is :item(item) { item_names.add(item) }
  }

  places = numbered(place_names, names)
  items = numbered(item_names, names)
  var rows =
    by_place.map((place, group) => row_of(place.path().map(name => places[name]), group, items))
  rows.sort_by(row => row.path[..])
  bytes.encode(Sheet { places: texts_of(places, names), items: texts_of(items, names), rows })
}

fn numbered(used: Set<Name>, names: Names) -> Map<Name, u32> {
  var positions = Map<Name, u32>()
  for at, name in used.keys().sorted_by(name => names.text(name)) { positions[name] = u32(at) }
  positions
}

fn texts_of(positions: Map<Name, u32>, names: Names) -> List<Text> {
  positions.map((name, _) => copy names.text(name))
}

fn row_of(take path: List<u32>, group: [Cell], items: Map<Name, u32>) -> Row {
  var coded = group.map(cell => (code_of(cell.key.subject, items), cell.tally))
  coded.sort_by_int(((code, _)) => code)
  Row {
    path,
    subjects: coded.map(((code, _)) => code),
    used: coded.map(((_, tally)) => tally.used),
    facilities: coded.map(((_, tally)) => tally.facilities),
  }
}

fn code_of(subject: Subject, items: Map<Name, u32>) -> u32 {
  match subject {
    :roster => roster_code
    :all_items => all_items_code
    :item(item) => first_item_code + items[item]
  }
}

// Returns none if the bytes aren't a sheet.
pub fn decode(saved: [u8], edit names: Names) -> List<Cell>? {
  sheet = try bytes.try_decode<Sheet>(saved)
  places = sheet.places.map(text => names.intern(text))
  items = sheet.items.map(text => names.intern(text))
  var all = List<Cell>()
  for row in sheet.rows {
    place = try place_of(row.path, places)
    for at, code in row.subjects {
      key = Key { place, subject: try subject_of(code, items) }
      tally = Tally { used: try row.used.get(at), facilities: try row.facilities.get(at) }
      all.push(Cell { key, tally })
    }
  }

  all
}

fn place_of(path: [u32], places: [Name]) -> Place? {
  var names = List<Name>()
  for at in path { names.push(try places.get(at)) }
  Place.from_path(names)
}

fn subject_of(code: u32, items: [Name]) -> Subject? {
  if code == roster_code { return :roster }
  if code == all_items_code { return :all_items }
  :item(try items.get(code - first_item_code))
}
