// Works out a question's totals from any cells that retain its shape.
import ./cells { Cell, Measure, Tally, has_facilities, sum_for }
import ./names { Name, Names }
import ./shapes { Key, Level, Place, Shape, Subject }

pub type Breakdown = region | district | facility | item

// Each name that's given narrows the answer to that place or item.
pub data Question {
  by: List<Breakdown> = [],
  region: Name? = none,
  district: Name? = none,
  facility: Name? = none,
  item: Name? = none,
}

// Asking about one district needs districts, just as asking about each of them does.
pub fn Question.shape(self) -> Shape {
  level: Level = if @by.has(:facility) or @facility is not none {
    :facility
  } else if @by.has(:district) or @district is not none {
    :district
  } else if @by.has(:region) or @region is not none {
    :region
  } else {
    :nation
  }

  Shape { level, by_item: @by.has(:item) or @item is not none }
}

pub fn Question.asks_about(self, place: Place) -> Bool {
  match place {
    :nation => true
    :region(region) => allows(@region, region)
    :district(region, district) => allows(@region, region) and allows(@district, district)
    :facility(region, district, facility) =>
      allows(@region, region) and allows(@district, district) and allows(@facility, facility)
  }
}

fn allows(wanted: Name?, name: Name) -> Bool { wanted is none or wanted == name }

// Whether a place is of the finest kind that the question names, and has every name that it picks.
pub spec fn Question.selects(self, place: Place) -> Bool {
  regions = @by.has(:region) or @region is not none
  districts = @by.has(:district) or @district is not none
  facilities = @by.has(:facility) or @facility is not none
  match place {
    :nation => not (regions or districts or facilities)
    :region(a) => regions and not (districts or facilities) and (@region else a) == a
    :district(a, b) =>
      districts and not facilities and (@region else a) == a and (@district else b) == b
    :facility(a, b, c) =>
      facilities and (@region else a) == a and (@district else b) == b and (@facility else c) == c
  }
}

// Whether each place that's selected gets a line for this subject.
pub spec fn Question.shows(self, subject: Subject, is_reported: fn(Name) -> Bool) -> Bool {
  match (subject, @item) {
    (:roster, _) | (:all_items, some(_)) => false
    (:item(item), some(picked)) => item == picked
    (:item(item), none) => @by.has(:item) and is_reported(item)
    (:all_items, none) => not @by.has(:item) or every item: Name { not is_reported(item) }
  }
}

pub spec fn is_counted(all: [Cell], item: Name) -> Bool {
  sum_for(all, Key { place: :nation, subject: :item(item) }, :facilities) > 0
}

pub spec fn is_listed(all: [Cell], place: Place) -> Bool {
  sum_for(all, Key { place, subject: :roster }, :facilities) > 0
}

pub spec fn lines_for(totals: [Total], key: Key) -> Int { totals.count(total => total.key == key) }

// `used` is none if no facility reported.
pub data Total { key: Key, used: i128?, reported: Int, missing: Int }

// A month's cells, and the breakdowns that they retain.
pub data Source { shape: Shape, cells: List<Cell> }
  where every cell in cells { cell.key.place.level().depth >= shape.level.depth }

// Whether a total says just what the cells do.
pub spec fn Total.agrees_with(self, all: [Cell]) -> Bool {
  @reported == sum_for(all, @key, :facilities)
    and @reported + @missing == sum_for(all, Key { ..@key, subject: :roster }, :facilities)
    and if @used is some(used) {
      @reported > 0 and used == sum_for(all, @key, :used)
    } else {
      @reported <= 0
    }
}

// Whether each total says just what the cells do, and no line is left out, made up or repeated.
pub spec fn Question.is_answered_by(self, totals: [Total], all: [Cell]) -> Bool {
  (every total in totals { @shape().can_tell(total.key) and total.agrees_with(all) })
    and every key: Key {
      is_wanted = @selects(key.place)
        and is_listed(all, key.place)
        and @shows(key.subject, item => is_counted(all, item))
      lines_for(totals, key) == if is_wanted { 1 } else { 0 }
    }
}

// Returns a total for each place and subject that's asked about, in the order of their names.
pub fn answer(question: Question, source: Source, names: Names) -> List<Total> {
  proved require source.shape.retains(question.shape())
  claim question.is_answered_by(result, source.cells)

  shape = question.shape()
  tallies = cells.roll_up(cells_asked_about(question, source.cells), shape)
  subjects = subjects_of(question, source.cells, names)
  places = places_of(tallies, names)
  prove every place: Place {
    question.selects(place) == (place.level() == shape.level and question.asks_about(place))
  }

  prove every place in places { place.level() == shape.level and question.asks_about(place) }
  prove every place: Place {
    places.count_of(place)
      == if question.selects(place) and is_listed(source.cells, place) { 1 } else { 0 }
  }

  totals_of(tallies, places, subjects)
}

pub fn totals_of(tallies: cells.Tallies, places: [Place], subjects: [Subject]) -> List<Total> {
  claim every total in result {
    places.has(total.key.place) and subjects.has(total.key.subject) and total.is_from(tallies)
  }

  claim every key: Key {
    lines_for(result, key) == places.count_of(key.place) * subjects.count_of(key.subject)
  }

  var totals = List<Total>()
  for at, place in places {
    invariant every total in totals {
      places.has(total.key.place) and subjects.has(total.key.subject) and total.is_from(tallies)
    }

    for done, subject in subjects {
      invariant every key: Key {
        lines_for(totals, key)
          == places[..at].count_of(key.place) * subjects.count_of(key.subject)
            + if key.place == place { subjects[..done].count_of(key.subject) } else { 0 }
      }

      totals.push(total_of(tallies, Key { place, subject }))
    }
  }

  totals
}

pub fn cells_asked_about(question: Question, all: [Cell]) -> List<Cell> {
  claim every cell in result {
    all.has(cell) and question.asks_about(cell.key.place.widened_to(question.shape().level))
  }

  claim every key: Key {
    every measure: Measure {
      if key.place.level() == question.shape().level and question.asks_about(key.place) {
        sum_for(result, key, measure) == sum_for(all, key, measure)
      }
    }
  }

  level = question.shape().level
  all.filter(cell => question.asks_about(cell.key.place.widened_to(level)))
}

pub spec fn Total.is_from(self, tallies: cells.Tallies) -> Bool {
  given = tallies.get(@key) else Tally {}
  expected = tallies.get(Key { ..@key, subject: :roster }) else Tally {}
  @reported == given.facilities
    and @reported + @missing == expected.facilities
    and if @used is some(used) { @reported > 0 and used == given.used } else { @reported <= 0 }
}

fn total_of(tallies: cells.Tallies, key: Key) -> Total {
  expected = tallies.get(Key { ..key, subject: :roster }) else Tally {}
  given = tallies.get(key) else Tally {}
  Total {
    key,
    used: if given.facilities > 0 { given.used } else { none },
    reported: given.facilities,
    missing: expected.facilities - given.facilities,
  }
}

// Places come from the roster, so that one where nobody reported still has its line.
pub fn places_of(tallies: cells.Tallies, names: Names) -> List<Place> {
  claim every place: Place {
    result.count_of(place)
      == if has_facilities(tallies, Key { place, subject: :roster }) { 1 } else { 0 }
  }

  keys = cells.keys_with_facilities(tallies)
  places = keys.filter_map(key => if key.subject is :roster { key.place } else { none })
  prove every place: Place {
    places.count_of(place) == keys.count_of(Key { place, subject: :roster })
  }

  places.sorted_by(place => place.path().map(name => copy names.text(name)))
}

// A breakdown by item lists what anyone reported that month, even outside the places asked about.
pub fn subjects_of(question: Question, source: [Cell], names: Names) -> List<Subject> {
  claim every subject in result { question.shape().keeps(subject) }
  claim every subject: Subject {
    result.count_of(subject)
      == if question.shows(subject, item => is_counted(source, item)) { 1 } else { 0 }
  }

  if question.item is some(item) { return [:item(item)] }
  if not question.by.has(:item) { return [:all_items] }

  national = cells.roll_up(source, Shape { level: :nation, by_item: true })
  keys = cells.keys_with_facilities(national)
  items = keys.filter_map(key => if (key.place, key.subject) is (:nation, :item(item)) {
    item
  } else {
    none
  })

  prove every item: Name {
    items.count_of(item) == keys.count_of(Key { place: :nation, subject: :item(item) })
  }

  prove every item: Name {
    items.count_of(item) == if is_counted(source, item) { 1 } else { 0 }
  }

  // With no items there would be no lines, and nothing would say who is missing.
  if items.is_empty() { return [:all_items] }
  prove is_counted(source, items[0])
  sorted = items.sorted_by(item => names.text(item))
  prove every item: Name {
    sorted.count_of(item) == if is_counted(source, item) { 1 } else { 0 }
  }

  subjects = sorted.map(item => Subject.item(item))
  prove every subject: Subject {
    subjects.count_of(subject) == if subject is :item(item) { sorted.count_of(item) } else { 0 }
  }

  subjects
}
