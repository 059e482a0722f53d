// Works out a question's totals from any cells that retain its shape.
import ./cells { Cell, Measure, Tally, sum_for }
import ./names { Name, Names }
import ./shapes { Key, Level, Place, Shape, Subject }

pub type Breakdown = region | district | facility | item

// Each name that's given narrows the answer to that place or item.
pub data Question {
  by: List<Breakdown> = [],
  region: Name? = none,
  district: Name? = none,
  facility: Name? = none,
  item: Name? = none,
}

// Asking about one district needs districts, just as asking about each of them does.
pub fn Question.shape(self) -> Shape {
  level: Level = if @by.has(:facility) or @facility is not none {
    :facility
  } else if @by.has(:district) or @district is not none {
    :district
  } else if @by.has(:region) or @region is not none {
    :region
  } else {
    :nation
  }

  Shape { level, by_item: @by.has(:item) or @item is not none }
}

fn Question.asks_about(self, place: Place) -> Bool {
  match place {
    :nation => true
    :region(region) => allows(@region, region)
    :district(region, district) => allows(@region, region) and allows(@district, district)
    :facility(region, district, facility) =>
      allows(@region, region) and allows(@district, district) and allows(@facility, facility)
  }
}

fn allows(wanted: Name?, name: Name) -> Bool { wanted is none or wanted == name }

// `used` is none if no facility reported.
pub data Total { key: Key, used: i128?, reported: Int, missing: Int }

// A month's cells, and the breakdowns that they retain.
pub data Source { shape: Shape, cells: List<Cell> }
  where every cell in cells { cell.key.place.level().depth >= shape.level.depth }

// Whether a total says just what the cells do.
pub spec fn Total.agrees_with(self, all: [Cell]) -> Bool {
  @reported == sum_for(all, @key, :facilities)
    and @reported + @missing == sum_for(all, Key { ..@key, subject: :roster }, :facilities)
    and if @used is some(used) {
      @reported > 0 and used == sum_for(all, @key, :used)
    } else {
      @reported <= 0
    }
}

// Returns a total for each place and subject that's asked about, in the order of their names.
pub fn answer(question: Question, source: Source, names: Names) -> List<Total> {
  proved require source.shape.retains(question.shape())
  claim every total in result {
    question.shape().can_tell(total.key) and total.agrees_with(source.cells)
  }

  shape = question.shape()
  tallies = cells.roll_up(cells_asked_about(question, source.cells), shape)
  subjects = subjects_of(question, source.cells, names)
  places = places_of(tallies, names)
  prove every place in places { place.level() == shape.level and question.asks_about(place) }
  var totals = List<Total>()
  for place in places {
    invariant every total in totals {
      shape.can_tell(total.key) and total.agrees_with(source.cells)
    }

    for subject in subjects { totals.push(total_of(tallies, Key { place, subject })) }
  }

  totals
}

fn cells_asked_about(question: Question, all: [Cell]) -> List<Cell> {
  claim every cell in result {
    all.has(cell) and question.asks_about(cell.key.place.widened_to(question.shape().level))
  }

  claim every key: Key {
    every measure: Measure {
      if key.place.level() == question.shape().level and question.asks_about(key.place) {
        sum_for(result, key, measure) == sum_for(all, key, measure)
      }
    }
  }

  level = question.shape().level
  all.filter(cell => question.asks_about(cell.key.place.widened_to(level)))
}

fn total_of(tallies: cells.Tallies, key: Key) -> Total {
  expected = tallies.get(Key { ..key, subject: :roster }) else Tally {}
  given = tallies.get(key) else Tally {}
  Total {
    key,
    used: if given.facilities > 0 { given.used } else { none },
    reported: given.facilities,
    missing: expected.facilities - given.facilities,
  }
}

// Places come from the roster, so that one where nobody reported still has its line.
fn places_of(tallies: cells.Tallies, names: Names) -> List<Place> {
  claim every place in result { tallies.has(Key { place, subject: :roster }) }

  places = tallies.filter_map((key, _) => if key.subject is :roster { key.place } else { none })
  places.sorted_by(place => place.path().map(name => copy names.text(name)))
}

// A breakdown by item lists what anyone reported that month, even outside the places asked about.
fn subjects_of(question: Question, source: [Cell], names: Names) -> List<Subject> {
  claim every subject in result { question.shape().keeps(subject) }

  if question.item is some(item) { return [:item(item)] }
  if not question.by.has(:item) { return [:all_items] }

  national = cells.summarize(source, Shape { level: :nation, by_item: true })
  items = national.filter_map(cell => if cell.key.subject is :item(item) { item } else { none })

  // With no items there would be no lines, and nothing would say who is missing.
  if items.is_empty() { return [:all_items] }
  items.sorted_by(item => names.text(item)).map(item => Subject.item(item))
}
