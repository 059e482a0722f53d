const gloves = Name(8)
const masks = Name(9)

fn clinic(number: u32) -> Place { :facility(Name(0), Name(1), Name(number)) }

fn report(number: u32, counts: List<(Name, Count)>) -> Report {
  Report { facility: clinic(number), counts: Map.of_pairs(counts) }
}

fn national(batch: [Cell], subject: Subject) -> Tally? {
  tallies = cells.roll_up(batch, Shape { level: :nation, by_item: true })
  tallies.get(Key { place: :nation, subject })
}

fn three_clinics() -> Roster {
  var roster = Roster.new()
  for number in 2..=4 { roster.add(Name(0), Name(1), Name(u32(number))) }
  roster
}

test "a zero counts as reported, and a facility that sent nothing is only expected" {
  batch =
    batch_of(three_clinics(), [report(2, [(gloves, 0)]), report(3, [(gloves, 4), (masks, 1)])])
  expect national(batch, :roster) == Tally { facilities: 3 }
  expect national(batch, :item(gloves)) == Tally { used: 4, facilities: 2 }
  expect national(batch, :item(masks)) == Tally { used: 1, facilities: 1 }
  expect national(batch, :all_items) == Tally { used: 5, facilities: 2 }
}

test "the largest counts add up exactly" {
  most = Int.max_value()
  batch = cells_of([report(2, [(gloves, most), (masks, most)]), report(3, [(gloves, most)])])
  expect national(batch, :all_items) == Tally { used: i128(most) * 3, facilities: 2 }
}

test "differences hold only what changed" {
  batch =
    batch_of(three_clinics(), [report(2, [(gloves, 3), (masks, 1)]), report(3, [(gloves, 4)])])
  expect differences(batch, [report(3, [(gloves, 4)])]).is_empty()
  expect differences(batch, [report(2, [(gloves, 2), (masks, 1)])]) == [
    Cell { key: Key { place: clinic(2), subject: :item(gloves) }, tally: Tally { used: -1 } },
    Cell { key: Key { place: clinic(2), subject: :all_items }, tally: Tally { used: -1 } },
  ]
}
