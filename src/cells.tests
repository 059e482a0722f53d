import ./names { Name }
import ./shapes { Subject }

const north = Name(0)
const gloves = Subject.item(Name(9))

fn cell(place: Place, subject: Subject, used: Int, facilities: Int) -> Cell {
  Cell { key: Key { place, subject }, tally: Tally { used, facilities } }
}

fn clinic(district: u32, number: u32) -> Place { :facility(north, Name(district), Name(number)) }

test "a summary adds up the places within each of its own" {
  cells = [
    cell(clinic(1, 3), gloves, 5, 1),
    cell(clinic(1, 4), gloves, 7, 1),
    cell(clinic(2, 5), gloves, 1, 1),
  ]

  expect summarize(cells, Shape { level: :district, by_item: true }) == [
    cell(:district(north, Name(1)), gloves, 12, 2),
    cell(:district(north, Name(2)), gloves, 1, 1),
  ]

  expect summarize(cells, Shape { level: :nation, by_item: true }) == [cell(:nation, gloves, 13, 3)]
}

test "a summary without items keeps only the cells for all items" {
  cells = [cell(clinic(1, 3), gloves, 5, 1), cell(clinic(1, 3), :all_items, 5, 1)]
  expect summarize(cells, Shape { level: :region, by_item: false })
    == [cell(:region(north), :all_items, 5, 1)]
}

test "a reported zero is kept, and cells that cancel out are not" {
  cells = [
    cell(clinic(1, 3), gloves, 0, 1),
    cell(clinic(1, 4), gloves, 7, 1),
    cell(clinic(1, 4), gloves, -7, -1),
  ]

  expect summarize(cells, shapes.finest) == [cell(clinic(1, 3), gloves, 0, 1)]
}
